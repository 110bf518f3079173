#!/bin/sh
# A yearly limit on the dates on which a person may verify.
set -eu
. "$(dirname "$0")/helpers.sh"

set_policy grace_days=1 verified_days_per_year=2

# Two devices on a date use one day. With none left, the grace period and the remedy remain.
check <<'END'
{"event":"watch","date":"2027-05-01","member":"ann","device":"tv","network":"inn"}
  {"result":"verify","reason":"away_from_home","remedy":"get_travel_pass","grace_days_left":1,"verified_days_left":2}
{"event":"record_verification","date":"2027-05-01","member":"ann","device":"tv"}
  {"result":"done"}
{"event":"watch","date":"2027-05-02","member":"ann","device":"tv","network":"inn"}
  {"result":"verify","reason":"away_from_home","remedy":"get_travel_pass","grace_days_left":0,"verified_days_left":1}
{"event":"record_verification","date":"2027-05-02","member":"ann","device":"tv"}
  {"result":"done"}
{"event":"watch","date":"2027-05-02","member":"ann","device":"tablet","network":"inn"}
  {"result":"verify","reason":"away_from_home","remedy":"get_travel_pass","grace_days_left":1,"verified_days_left":1}
{"event":"record_verification","date":"2027-05-02","member":"ann","device":"tablet"}
  {"result":"done"}
{"event":"watch","date":"2027-05-02","member":"ann","device":"tablet","network":"inn"}
  {"result":"allow","basis":"verified","travel_days_left":30}
{"event":"watch","date":"2027-05-03","member":"ann","device":"tablet","network":"inn"}
  {"result":"verify","reason":"away_from_home","remedy":"get_travel_pass","grace_days_left":0,"verified_days_left":0}
{"event":"record_verification","date":"2027-05-03","member":"ann","device":"tablet"}
  {"result":"rejected","reason":"no_verified_days"}
{"event":"record_verification","date":"2027-05-03","member":"ann","device":"tv"}
  {"result":"rejected","reason":"grace_has_ended"}
{"event":"issue_pass","member":"ann","from":"2027-05-03","through":"2027-05-03"}
  {"result":"done"}
{"event":"watch","date":"2027-05-03","member":"ann","device":"tablet","network":"inn"}
  {"result":"allow","basis":"travel_day","travel_days_left":29}
END

# Rejoining doesn't refill the days, but a new year does. A stranger has none.
check <<'END'
{"event":"invite","date":"2027-12-28","member":"ben","role":"adult"}
  {"result":"done"}
{"event":"accept_invitation","date":"2027-12-28","member":"ben"}
  {"result":"done"}
{"event":"remove_member","member":"ben"}
  {"result":"done"}
{"event":"watch","date":"2027-12-28","member":"ben","device":"tv","network":"ash"}
  {"result":"verify","reason":"not_a_member","remedy":"ask_for_invitation","then":"get_travel_pass","grace_days_left":1,"verified_days_left":2}
{"event":"record_verification","date":"2027-12-28","member":"ben","device":"tv"}
  {"result":"done"}
{"event":"record_verification","date":"2027-12-29","member":"ben","device":"tv"}
  {"result":"done"}
{"event":"invite","date":"2027-12-31","member":"ben","role":"adult"}
  {"result":"done"}
{"event":"accept_invitation","date":"2027-12-31","member":"ben"}
  {"result":"done"}
{"event":"remove_member","member":"ben"}
  {"result":"done"}
{"event":"watch","date":"2027-12-31","member":"ben","device":"tv","network":"ash"}
  {"result":"verify","reason":"not_a_member","remedy":"ask_for_invitation","then":"get_travel_pass","grace_days_left":1,"verified_days_left":0}
{"event":"record_verification","date":"2027-12-31","member":"ben","device":"tv"}
  {"result":"rejected","reason":"no_verified_days"}
{"event":"watch","date":"2028-01-01","member":"ben","device":"tv","network":"ash"}
  {"result":"verify","reason":"not_a_member","remedy":"ask_for_invitation","then":"get_travel_pass","grace_days_left":0,"verified_days_left":2}
{"event":"record_verification","date":"2028-01-01","member":"ben","device":"tv"}
  {"result":"done"}
{"event":"watch","date":"2028-01-01","member":"ben","device":"tv","network":"ash"}
  {"result":"allow","basis":"verified","travel_days_left":30}
{"event":"watch","date":"2028-01-01","member":"zed","device":"box","network":"elm"}
  {"result":"verify","reason":"not_a_member","remedy":"ask_for_invitation","grace_days_left":1,"verified_days_left":0}
{"event":"record_verification","date":"2028-01-01","member":"zed","device":"box"}
  {"result":"rejected","reason":"not_a_member"}
END

# A slow clock's verification is for today, so it uses today's verified day and today's grace.
set_policy grace_days=7 verified_days_per_year=10
check <<'END'
{"event":"watch","date":"2027-01-05","member":"ann","device":"tv","network":"inn","today":"2027-01-06"}
  {"result":"verify","reason":"away_from_home","remedy":"get_travel_pass","grace_days_left":7,"verified_days_left":10}
{"event":"record_verification","date":"2027-01-05","member":"ann","device":"tv","today":"2027-01-06"}
  {"result":"done"}
{"event":"watch","date":"2027-01-05","member":"ann","device":"tv","network":"inn","today":"2027-01-06"}
  {"result":"allow","basis":"verified","travel_days_left":30}
{"event":"watch","date":"2027-01-07","member":"ann","device":"tv","network":"inn","today":"2027-01-07"}
  {"result":"verify","reason":"away_from_home","remedy":"get_travel_pass","grace_days_left":6,"verified_days_left":9}
{"event":"record_verification","date":"2027-01-13","member":"ann","device":"tv","today":"2027-01-14"}
  {"result":"rejected","reason":"grace_has_ended"}
END

# A limit that doesn't cover one whole grace period is malformed.
for limit in 7 0 -1; do
  set_policy grace_days=7 verified_days_per_year=$limit
  echo '{"event":"watch","date":"2027-05-01","member":"ann","device":"tv","network":"elm"}' |
    expect_exit 1 "$PROGRAM" household.json
  [ ! -s out ]
  grep -q 'verified_days_per_year.*more than grace_days' err
done
