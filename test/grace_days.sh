#!/bin/sh
# Changing one household's grace period.
set -eu
. "$(dirname "$0")/helpers.sh"

# A shorter period applies to members and non-members alike.
set_policy
check <<'END'
{"event":"set_grace_days","grace_days":2}
  {"result":"done"}
{"event":"watch","date":"2027-03-01","member":"ann","device":"phone","network":"inn"}
  {"result":"verify","reason":"away_from_home","remedy":"get_travel_pass","grace_days_left":2}
{"event":"watch","date":"2027-03-01","member":"zed","device":"tv","network":"inn"}
  {"result":"verify","reason":"not_a_member","remedy":"ask_for_invitation","then":"get_travel_pass","grace_days_left":2}
{"event":"watch","date":"2027-03-03","member":"ann","device":"phone","network":"inn"}
  {"result":"verify","reason":"away_from_home","remedy":"get_travel_pass","grace_days_left":0}
{"event":"watch","date":"2027-03-04","member":"ann","device":"phone","network":"inn"}
  {"result":"refuse","reason":"away_from_home","remedy":"get_travel_pass","warned_on":"2027-03-01"}
{"event":"record_verification","date":"2027-03-04","member":"ann","device":"phone"}
  {"result":"rejected","reason":"grace_has_ended"}
{"event":"watch","date":"2027-03-04","member":"zed","device":"tv","network":"inn"}
  {"result":"refuse","reason":"not_a_member","remedy":"ask_for_invitation","then":"get_travel_pass","warned_on":"2027-03-01"}
END

# A longer one helps someone who has already been refused.
set_policy
check <<'END'
{"event":"watch","date":"2027-03-01","member":"ann","device":"phone","network":"inn"}
  {"result":"verify","reason":"away_from_home","remedy":"get_travel_pass","grace_days_left":7}
{"event":"watch","date":"2027-03-10","member":"ann","device":"phone","network":"inn"}
  {"result":"refuse","reason":"away_from_home","remedy":"get_travel_pass","warned_on":"2027-03-01"}
{"event":"record_verification","date":"2027-03-10","member":"ann","device":"phone"}
  {"result":"rejected","reason":"grace_has_ended"}
{"event":"set_grace_days","grace_days":14,"today":"2027-03-10"}
  {"result":"done"}
{"event":"watch","date":"2027-03-10","member":"ann","device":"phone","network":"inn"}
  {"result":"verify","reason":"away_from_home","remedy":"get_travel_pass","grace_days_left":5}
{"event":"record_verification","date":"2027-03-10","member":"ann","device":"phone"}
  {"result":"done"}
{"event":"watch","date":"2027-03-10","member":"ann","device":"phone","network":"inn"}
  {"result":"allow","basis":"verified","travel_days_left":30}
{"event":"watch","date":"2027-03-15","member":"ann","device":"phone","network":"inn"}
  {"result":"verify","reason":"away_from_home","remedy":"get_travel_pass","grace_days_left":0}
{"event":"watch","date":"2027-03-16","member":"ann","device":"phone","network":"inn"}
  {"result":"refuse","reason":"away_from_home","remedy":"get_travel_pass","warned_on":"2027-03-01"}
END

# It has to stay under the limit on verified days, and may be set to what it already is.
set_policy verified_days_per_year=10
check <<'END'
{"event":"watch","date":"2027-03-01","member":"ann","device":"phone","network":"inn"}
  {"result":"verify","reason":"away_from_home","remedy":"get_travel_pass","grace_days_left":7,"verified_days_left":10}
{"event":"record_verification","date":"2027-03-01","member":"ann","device":"phone"}
  {"result":"done"}
{"event":"set_grace_days","grace_days":10}
  {"result":"rejected","reason":"grace_too_long"}
{"event":"watch","date":"2027-03-02","member":"ann","device":"phone","network":"inn"}
  {"result":"verify","reason":"away_from_home","remedy":"get_travel_pass","grace_days_left":6,"verified_days_left":9}
{"event":"set_grace_days","grace_days":9}
  {"result":"done"}
{"event":"watch","date":"2027-03-02","member":"ann","device":"phone","network":"inn"}
  {"result":"verify","reason":"away_from_home","remedy":"get_travel_pass","grace_days_left":8,"verified_days_left":9}
{"event":"set_grace_days","grace_days":9}
  {"result":"done"}
{"event":"watch","date":"2027-03-10","member":"ann","device":"phone","network":"inn"}
  {"result":"verify","reason":"away_from_home","remedy":"get_travel_pass","grace_days_left":0,"verified_days_left":9}
{"event":"watch","date":"2027-03-11","member":"ann","device":"phone","network":"inn"}
  {"result":"refuse","reason":"away_from_home","remedy":"get_travel_pass","warned_on":"2027-03-01"}
END

# The latest number counts, and it may be 0.
set_policy
check <<'END'
{"event":"set_grace_days","grace_days":20}
  {"result":"done"}
{"event":"set_grace_days","grace_days":0}
  {"result":"done"}
{"event":"watch","date":"2027-03-01","member":"ann","device":"phone","network":"inn"}
  {"result":"verify","reason":"away_from_home","remedy":"get_travel_pass","grace_days_left":0}
{"event":"record_verification","date":"2027-03-01","member":"ann","device":"phone"}
  {"result":"done"}
{"event":"watch","date":"2027-03-01","member":"ann","device":"phone","network":"inn"}
  {"result":"allow","basis":"verified","travel_days_left":30}
{"event":"watch","date":"2027-03-02","member":"ann","device":"phone","network":"inn"}
  {"result":"refuse","reason":"away_from_home","remedy":"get_travel_pass","warned_on":"2027-03-01"}
END

# Ties, places and travel days stay as they were.
set_policy devices_per_member=1
check <<'END'
{"event":"watch","date":"2027-03-01","member":"ann","device":"tv","network":"elm"}
  {"result":"allow","basis":"home","travel_days_left":30}
{"event":"issue_pass","member":"ann","from":"2027-03-02","through":"2027-03-02"}
  {"result":"done"}
{"event":"watch","date":"2027-03-02","member":"ann","device":"phone","network":"inn"}
  {"result":"allow","basis":"travel_day","travel_days_left":29}
{"event":"set_grace_days","grace_days":3}
  {"result":"done"}
{"event":"watch","date":"2027-03-02","member":"ann","device":"phone","network":"inn"}
  {"result":"allow","basis":"travel_day","travel_days_left":29}
{"event":"watch","date":"2027-03-31","member":"ann","device":"tv","network":"inn"}
  {"result":"allow","basis":"tied_device","travel_days_left":29}
{"event":"list_devices","date":"2027-03-31"}
  {"result":"devices","tied":["tv"],"places":[{"device":"tv","member":"ann","checked_in_on":"2027-03-01"}]}
{"event":"watch","date":"2027-03-31","member":"ann","device":"phone","network":"inn"}
  {"result":"verify","reason":"away_from_home","remedy":"get_travel_pass","grace_days_left":3}
END

# A longer period helps a stranger too, on any device.
set_policy
check <<'END'
{"event":"watch","date":"2027-03-01","member":"zed","device":"tv","network":"inn"}
  {"result":"verify","reason":"not_a_member","remedy":"ask_for_invitation","then":"get_travel_pass","grace_days_left":7}
{"event":"watch","date":"2027-03-09","member":"zed","device":"tv","network":"inn"}
  {"result":"refuse","reason":"not_a_member","remedy":"ask_for_invitation","then":"get_travel_pass","warned_on":"2027-03-01"}
{"event":"set_grace_days","grace_days":10}
  {"result":"done"}
{"event":"watch","date":"2027-03-09","member":"zed","device":"tab","network":"inn"}
  {"result":"verify","reason":"not_a_member","remedy":"ask_for_invitation","then":"get_travel_pass","grace_days_left":2}
{"event":"watch","date":"2027-03-12","member":"zed","device":"tv","network":"inn"}
  {"result":"refuse","reason":"not_a_member","remedy":"ask_for_invitation","then":"get_travel_pass","warned_on":"2027-03-01"}
END

# A shorter period takes back no day that was told of, and the event's `today` dates no warning.
check <<'END'
{"event":"watch","date":"2027-03-01","member":"ann","device":"phone","network":"inn"}
  {"result":"verify","reason":"away_from_home","remedy":"get_travel_pass","grace_days_left":7}
{"event":"set_grace_days","grace_days":2,"today":"2027-03-20"}
  {"result":"done"}
{"event":"watch","date":"2027-03-02","member":"ann","device":"tv","network":"inn"}
  {"result":"verify","reason":"away_from_home","remedy":"get_travel_pass","grace_days_left":2}
{"event":"watch","date":"2027-03-05","member":"ann","device":"tv","network":"inn"}
  {"result":"refuse","reason":"away_from_home","remedy":"get_travel_pass","warned_on":"2027-03-02"}
{"event":"watch","date":"2027-03-05","member":"ann","device":"phone","network":"inn"}
  {"result":"verify","reason":"away_from_home","remedy":"get_travel_pass","grace_days_left":3}
{"event":"watch","date":"2027-03-09","member":"ann","device":"phone","network":"inn"}
  {"result":"refuse","reason":"away_from_home","remedy":"get_travel_pass","warned_on":"2027-03-01"}
END

# Nor does it take back a date that's been verified, on that device.
set_policy verified_days_per_year=10
check <<'END'
{"event":"watch","date":"2027-03-01","member":"ann","device":"phone","network":"inn"}
  {"result":"verify","reason":"away_from_home","remedy":"get_travel_pass","grace_days_left":7,"verified_days_left":10}
{"event":"watch","date":"2027-03-01","member":"ann","device":"tablet","network":"inn"}
  {"result":"verify","reason":"away_from_home","remedy":"get_travel_pass","grace_days_left":7,"verified_days_left":10}
{"event":"set_grace_days","grace_days":9}
  {"result":"done"}
{"event":"record_verification","date":"2027-03-09","member":"ann","device":"phone"}
  {"result":"done"}
{"event":"watch","date":"2027-03-09","member":"ann","device":"phone","network":"inn"}
  {"result":"allow","basis":"verified","travel_days_left":30}
{"event":"set_grace_days","grace_days":7}
  {"result":"done"}
{"event":"watch","date":"2027-03-09","member":"ann","device":"phone","network":"inn"}
  {"result":"allow","basis":"verified","travel_days_left":30}
{"event":"watch","date":"2027-03-09","member":"ann","device":"tablet","network":"inn"}
  {"result":"refuse","reason":"away_from_home","remedy":"get_travel_pass","warned_on":"2027-03-01"}
{"event":"watch","date":"2027-03-10","member":"ann","device":"phone","network":"inn"}
  {"result":"refuse","reason":"away_from_home","remedy":"get_travel_pass","warned_on":"2027-03-01"}
END

# A number that's negative, fractional or missing stops the run.
for field in ',"grace_days":-1' ',"grace_days":1.5' ''; do
  expect_exit 1 "$PROGRAM" household.json <<END
{"event":"set_grace_days","grace_days":5}
{"event":"set_grace_days"$field}
{"event":"watch","date":"2027-03-01","member":"ann","device":"phone","network":"inn"}
END
  echo '{"result":"done"}' | diff - out
  grep -q 'line 2: .*grace_days' err
done
