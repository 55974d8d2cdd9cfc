Sow         Variety           Flowering                 Seed ripe
2027-05-01  Painted Mountain  2027-06-29 to 2027-07-10  2027-08-12
2027-05-01  Zucchini          2027-06-21 to 2027-08-24  2027-08-16
2027-05-01  Delicata          2027-07-01 to 2027-08-08  2027-08-31
2027-05-21  Golden Bantam     2027-07-18 to 2027-07-29  2027-09-03

Cover, or grow in separate years:
  Zucchini and Delicata: 2027-06-24 to 2027-08-15 (no dates part them)

Left out:
  Luffa: there isn't enough warmth to ripen its seed before the frost
