{
  "spring_frost": "2027-04-30",
  "autumn_frost": "2027-10-15",
  "gap_days": 7,
  "warmth": [
    {"from": "2027-05-01", "to": "2027-05-31", "per_day": 6},
    {"from": "2027-06-01", "to": "2027-06-30", "per_day": 10.5},
    {"from": "2027-07-01", "to": "2027-08-31", "per_day": 13},
    {"from": "2027-09-01", "to": "2027-10-15", "per_day": 7}
  ],
  "away": [{"from": "2027-05-29", "to": "2027-06-13"}],
  "varieties": [
    {"name": "Golden Bantam", "relatives": ["Painted Mountain"],
     "first_flower": 600, "last_flower": 740, "ripe_seed": 1200},
    {"name": "Painted Mountain",
     "first_flower": 480, "last_flower": 620, "ripe_seed": 1050},
    {"name": "Zucchini", "relatives": ["Delicata"],
     "first_flower": 400, "last_flower": 1200, "ripe_seed": 1100},
    {"name": "Delicata",
     "first_flower": 500, "last_flower": 1000, "ripe_seed": 1300},
    {"name": "Luffa",
     "first_flower": 900, "last_flower": 1400, "ripe_seed": 1900}
  ]
}
