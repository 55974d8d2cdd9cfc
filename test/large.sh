#!/bin/sh
# Plans a whole seed library: 600 varieties that can all cross, in the longest season there can be.
set -eu

work=$(mktemp -d)
trap 'rm -rf "$work"' EXIT
cd "$work"

awk 'BEGIN {
  print "{\"spring_frost\": \"2027-12-31\", \"autumn_frost\": \"2028-12-31\", \"gap_days\": 5,"
  print "\"warmth\": [{\"from\": \"2028-01-01\", \"to\": \"2028-12-31\", \"per_day\": 10}],"
  print "\"varieties\": ["
  for (i = 0; i < 600; i++) {
    printf "%s{\"name\": \"v%d\", \"relatives\": [", (i ? "," : ""), i
    for (j = 0; j < i; j++) printf "%s\"v%d\"", (j ? "," : ""), j
    print "], \"first_flower\": 500, \"last_flower\": 740, \"ripe_seed\": 900}"
  }
  print "]}"
}' > garden.json

"$PROGRAM" garden.json > plan
test "$(grep -c '^2028-' plan)" = 600

# Each flowers for 25 days, so sowings have to be 30 days apart, and 10 of those fit. The fewest
# covers come from 60 varieties on each date, which makes 10 * (60 * 59 / 2) pairs.
test "$(grep -c 'crowded by other relatives' plan)" = 17700

"$PROGRAM" garden.json | cmp - plan
