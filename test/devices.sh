#!/bin/sh
# Releasing a household's devices, and limiting them.
set -eu
demo=$(dirname "$0")/../demo

# The demo's household, with this many devices for each member, and these travel days.
set_policy() {
  sed "s/\"travel_days_per_year\": 30/\"devices_per_member\": $1, \"travel_days_per_year\": $2/" \
    "$demo/household.json" > household.json
}

# Each event is followed by its outcome, indented.
check() {
  cat > exchanges
  grep -v '^ ' exchanges | "$PROGRAM" household.json > out
  sed -n 's/^  //p' exchanges | diff - out
}

# A released device is warned anew, and comes last once it has been home again.
cp "$demo/household.json" .
check <<'END'
{"event":"watch","date":"2027-03-01","member":"ann","device":"tablet","network":"inn"}
  {"result":"verify","reason":"away_from_home","remedy":"get_travel_pass","grace_days_left":7}
{"event":"check_in","date":"2027-03-02","member":"ann","device":"tablet","network":"elm"}
  {"result":"at_home"}
{"event":"check_in","date":"2027-03-02","member":"ann","device":"phone","network":"elm"}
  {"result":"at_home"}
{"event":"release_device","device":"tablet","today":"2027-03-20"}
  {"result":"done"}
{"event":"release_device","device":"tablet"}
  {"result":"rejected","reason":"unknown_device"}
{"event":"release_device","device":"radio"}
  {"result":"rejected","reason":"unknown_device"}
{"event":"list_devices","date":"2027-03-02"}
  {"result":"devices","tied":["phone"]}
{"event":"watch","date":"2027-03-20","member":"ann","device":"tablet","network":"inn"}
  {"result":"verify","reason":"away_from_home","remedy":"get_travel_pass","grace_days_left":7}
{"event":"watch","date":"2027-03-28","member":"ann","device":"tablet","network":"inn"}
  {"result":"refuse","reason":"away_from_home","remedy":"get_travel_pass","warned_on":"2027-03-20"}
{"event":"watch","date":"2027-03-28","member":"ann","device":"tablet","network":"elm"}
  {"result":"allow","basis":"home","travel_days_left":30}
{"event":"list_devices","date":"2027-03-28"}
  {"result":"devices","tied":["phone","tablet"]}
END

# A limit below 1 is malformed.
for limit in 0 -1; do
  set_policy $limit 30
  code=0
  echo '{"event":"watch","date":"2027-05-01","member":"ann","device":"tv","network":"elm"}' |
    "$PROGRAM" household.json > out 2> err || code=$?
  [ "$code" = 1 ]
  [ ! -s out ]
  grep -q devices_per_member err
done
