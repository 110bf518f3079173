#!/bin/sh
# Ending an altered log with reset_warnings.
set -eu
. "$(dirname "$0")/helpers.sh"

# Ann's phone was allowed on 2 March, so the warning that a new limit gives it was never shown.
set_policy devices_per_member=1
check <<'END'
{"event":"watch","date":"2027-03-01","member":"ann","device":"tv","network":"elm"}
  {"result":"allow","basis":"home","travel_days_left":30}
{"event":"watch","date":"2027-03-01","member":"ann","device":"phone","network":"elm"}
  {"result":"allow","basis":"home","travel_days_left":30,"tied":false}
{"event":"watch","date":"2027-03-02","member":"ann","device":"phone","network":"inn"}
  {"result":"verify","reason":"away_from_home","remedy":"get_travel_pass","grace_days_left":7}
{"event":"watch","date":"2027-03-02","member":"zed","device":"pc","network":"inn"}
  {"result":"verify","reason":"not_a_member","remedy":"ask_for_invitation","then":"get_travel_pass","grace_days_left":7}
{"event":"reset_warnings","today":"2027-03-10"}
  {"result":"done"}
{"event":"record_verification","date":"2027-03-10","member":"ann","device":"phone"}
  {"result":"rejected","reason":"nothing_to_verify"}
{"event":"watch","date":"2027-03-10","member":"ann","device":"phone","network":"inn"}
  {"result":"verify","reason":"away_from_home","remedy":"get_travel_pass","grace_days_left":7}
{"event":"record_verification","date":"2027-03-10","member":"ann","device":"phone"}
  {"result":"done"}
{"event":"watch","date":"2027-03-10","member":"ann","device":"phone","network":"inn"}
  {"result":"allow","basis":"verified","travel_days_left":30}
{"event":"watch","date":"2027-03-10","member":"ann","device":"tv","network":"inn"}
  {"result":"allow","basis":"tied_device","travel_days_left":30}
{"event":"watch","date":"2027-03-10","member":"zed","device":"pc","network":"inn"}
  {"result":"verify","reason":"not_a_member","remedy":"ask_for_invitation","then":"get_travel_pass","grace_days_left":7}
{"event":"watch","date":"2027-03-18","member":"ann","device":"phone","network":"inn"}
  {"result":"refuse","reason":"away_from_home","remedy":"get_travel_pass","warned_on":"2027-03-10"}
END

# Days that were told of stay, and so do verified days.
set_policy verified_days_per_year=8
check <<'END'
{"event":"reset_warnings"}
  {"result":"done"}
{"event":"watch","date":"2027-03-01","member":"ann","device":"phone","network":"inn"}
  {"result":"verify","reason":"away_from_home","remedy":"get_travel_pass","grace_days_left":7,"verified_days_left":8}
{"event":"record_verification","date":"2027-03-01","member":"ann","device":"phone"}
  {"result":"done"}
{"event":"set_grace_days","grace_days":2}
  {"result":"done"}
{"event":"reset_warnings"}
  {"result":"done"}
{"event":"watch","date":"2027-03-02","member":"ann","device":"phone","network":"inn"}
  {"result":"verify","reason":"away_from_home","remedy":"get_travel_pass","grace_days_left":6,"verified_days_left":7}
{"event":"watch","date":"2027-03-09","member":"ann","device":"phone","network":"inn"}
  {"result":"refuse","reason":"away_from_home","remedy":"get_travel_pass","warned_on":"2027-03-02"}
END

# After a reset, the new warning is shown even on a date that's verified. A late one isn't backdated.
set_policy
check <<'END'
{"event":"watch","date":"2027-03-01","member":"ann","device":"phone","network":"inn"}
  {"result":"verify","reason":"away_from_home","remedy":"get_travel_pass","grace_days_left":7}
{"event":"record_verification","date":"2027-03-03","member":"ann","device":"phone"}
  {"result":"done"}
{"event":"watch","date":"2027-03-03","member":"ann","device":"phone","network":"inn"}
  {"result":"allow","basis":"verified","travel_days_left":30}
{"event":"reset_warnings"}
  {"result":"done"}
{"event":"watch","date":"2027-03-03","member":"ann","device":"phone","network":"inn"}
  {"result":"verify","reason":"away_from_home","remedy":"get_travel_pass","grace_days_left":7}
{"event":"watch","date":"2027-03-03","member":"ann","device":"phone","network":"inn"}
  {"result":"allow","basis":"verified","travel_days_left":30}
{"event":"watch","date":"2027-02-01","member":"ann","device":"tv","network":"inn"}
  {"result":"verify","reason":"away_from_home","remedy":"get_travel_pass","grace_days_left":7}
{"event":"watch","date":"2027-02-02","member":"ann","device":"tv","network":"inn"}
  {"result":"verify","reason":"away_from_home","remedy":"get_travel_pass","grace_days_left":7}
{"event":"watch","date":"2027-03-10","member":"ann","device":"tv","network":"inn"}
  {"result":"verify","reason":"away_from_home","remedy":"get_travel_pass","grace_days_left":0}
{"event":"watch","date":"2027-03-11","member":"ann","device":"tv","network":"inn"}
  {"result":"refuse","reason":"away_from_home","remedy":"get_travel_pass","warned_on":"2027-03-03"}
END
