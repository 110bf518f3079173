#!/bin/sh
# Events with wrong dates, for which the service also gives today's.
set -eu
. "$(dirname "$0")/helpers.sh"

set_policy

# Dates far ahead put off no refusal, and keep no device tied.
check <<'END'
{"event":"check_in","date":"2072-03-01","member":"zed","device":"box","network":"inn","today":"2027-02-20"}
  {"result":"not_at_home"}
{"event":"watch","date":"2072-03-01","member":"ann","device":"phone","network":"elm","today":"2027-02-20"}
  {"result":"allow","basis":"home","travel_days_left":30}
{"event":"watch","date":"2027-03-01","member":"ann","device":"tv","network":"inn","today":"2027-03-01"}
  {"result":"verify","reason":"away_from_home","remedy":"get_travel_pass","grace_days_left":7}
{"event":"record_verification","date":"2072-03-01","member":"ann","device":"tv","today":"2027-03-08"}
  {"result":"done"}
{"event":"watch","date":"2072-03-01","member":"ann","device":"tv","network":"inn","today":"2027-03-08"}
  {"result":"allow","basis":"verified","travel_days_left":30}
{"event":"watch","date":"2027-03-09","member":"ann","device":"tv","network":"inn","today":"2027-03-09"}
  {"result":"refuse","reason":"away_from_home","remedy":"get_travel_pass","warned_on":"2027-03-01"}
{"event":"list_devices","date":"2027-03-22","today":"2027-03-09"}
  {"result":"devices","tied":["phone"]}
{"event":"list_devices","date":"2027-03-23","today":"2027-03-09"}
  {"result":"devices","tied":[]}
END

# A watch that's answered late gets its whole grace period, but a late check-in keeps its date.
check <<'END'
{"event":"check_in","date":"2027-01-05","member":"ann","device":"phone","network":"elm","today":"2027-02-04"}
  {"result":"at_home"}
{"event":"watch","date":"2027-02-01","member":"ann","device":"phone","network":"inn","today":"2027-02-10"}
  {"result":"verify","reason":"away_from_home","remedy":"get_travel_pass","grace_days_left":7}
{"event":"watch","date":"2027-02-10","member":"ann","device":"phone","network":"inn","today":"2027-02-10"}
  {"result":"verify","reason":"away_from_home","remedy":"get_travel_pass","grace_days_left":7}
{"event":"watch","date":"2027-02-17","member":"ann","device":"phone","network":"inn"}
  {"result":"verify","reason":"away_from_home","remedy":"get_travel_pass","grace_days_left":0}
{"event":"watch","date":"2027-02-17","member":"ann","device":"phone","network":"inn","today":"2027-02-18"}
  {"result":"refuse","reason":"away_from_home","remedy":"get_travel_pass","warned_on":"2027-02-10"}
END

# A move that's dated far ahead doesn't block the next, and a pass may still be for the future.
check <<'END'
{"event":"declare_move","date":"2072-03-01","network":"fir","today":"2027-01-01"}
  {"result":"done"}
{"event":"invite","date":"2072-03-01","member":"kit","role":"child","today":"2027-01-01"}
  {"result":"done"}
{"event":"accept_invitation","date":"2027-01-16","member":"kit","today":"2027-01-16"}
  {"result":"rejected","reason":"invitation_expired"}
{"event":"issue_pass","member":"ann","from":"2027-02-01","through":"2027-02-01","today":"2027-01-16"}
  {"result":"done"}
{"event":"watch","date":"2027-01-31","member":"ann","device":"tv","network":"inn","today":"2027-02-01"}
  {"result":"allow","basis":"travel_day","travel_days_left":29}
{"event":"declare_move","date":"2027-04-01","network":"ash","today":"2027-03-31"}
  {"result":"rejected","reason":"moved_too_recently"}
{"event":"declare_move","date":"2027-04-01","network":"ash","today":"2027-04-01"}
  {"result":"done"}
END
