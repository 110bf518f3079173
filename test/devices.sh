#!/bin/sh
# Releasing a household's devices, and limiting them.
set -eu
. "$(dirname "$0")/helpers.sh"

# A released device is warned anew, and comes last once it has been home again.
set_policy
check <<'END'
{"event":"watch","date":"2027-03-01","member":"ann","device":"tablet","network":"inn"}
  {"result":"verify","reason":"away_from_home","remedy":"get_travel_pass","grace_days_left":7}
{"event":"check_in","date":"2027-03-02","member":"ann","device":"tablet","network":"elm"}
  {"result":"at_home"}
{"event":"check_in","date":"2027-03-02","member":"ann","device":"phone","network":"elm"}
  {"result":"at_home"}
{"event":"release_device","device":"tablet","today":"2027-03-20"}
  {"result":"done"}
{"event":"release_device","device":"tablet"}
  {"result":"rejected","reason":"unknown_device"}
{"event":"release_device","device":"radio"}
  {"result":"rejected","reason":"unknown_device"}
{"event":"list_devices","date":"2027-03-02"}
  {"result":"devices","tied":["phone"]}
{"event":"watch","date":"2027-03-20","member":"ann","device":"tablet","network":"inn"}
  {"result":"verify","reason":"away_from_home","remedy":"get_travel_pass","grace_days_left":7}
{"event":"watch","date":"2027-03-28","member":"ann","device":"tablet","network":"inn"}
  {"result":"refuse","reason":"away_from_home","remedy":"get_travel_pass","warned_on":"2027-03-20"}
{"event":"watch","date":"2027-03-28","member":"ann","device":"tablet","network":"elm"}
  {"result":"allow","basis":"home","travel_days_left":30}
{"event":"list_devices","date":"2027-03-28"}
  {"result":"devices","tied":["phone","tablet"]}
END

# A late check-in clears just the warnings that its tie reaches, and a release doesn't change which.
set_policy
check <<'END'
{"event":"invite","date":"2027-01-01","member":"kit","role":"child"}
  {"result":"done"}
{"event":"accept_invitation","date":"2027-01-01","member":"kit"}
  {"result":"done"}
{"event":"watch","date":"2027-03-31","member":"ann","device":"tv","network":"inn"}
  {"result":"verify","reason":"away_from_home","remedy":"get_travel_pass","grace_days_left":7}
{"event":"watch","date":"2027-04-01","member":"kit","device":"tv","network":"inn"}
  {"result":"verify","reason":"away_from_home","remedy":"get_travel_pass","grace_days_left":7}
{"event":"check_in","date":"2027-03-01","member":"ann","device":"tv","network":"elm"}
  {"result":"at_home"}
{"event":"record_verification","date":"2027-04-02","member":"ann","device":"tv"}
  {"result":"rejected","reason":"nothing_to_verify"}
{"event":"record_verification","date":"2027-04-02","member":"kit","device":"tv"}
  {"result":"done"}
{"event":"release_device","device":"tv"}
  {"result":"done"}
{"event":"watch","date":"2027-04-09","member":"ann","device":"tv","network":"inn"}
  {"result":"verify","reason":"away_from_home","remedy":"get_travel_pass","grace_days_left":7}
{"event":"watch","date":"2027-04-09","member":"kit","device":"tv","network":"inn"}
  {"result":"refuse","reason":"away_from_home","remedy":"get_travel_pass","warned_on":"2027-04-01"}
END

# A member's places are for all their homes, and stay theirs when someone else renews the tie.
set_policy devices_per_member=2
check <<'END'
{"event":"list_devices","date":"2027-03-01"}
  {"result":"devices","tied":[],"places":[]}
{"event":"invite","date":"2027-03-01","member":"kit","role":"child"}
  {"result":"done"}
{"event":"accept_invitation","date":"2027-03-01","member":"kit"}
  {"result":"done"}
{"event":"request_second_home","member":"kit","network":"oak"}
  {"result":"done"}
{"event":"approve_second_home","member":"kit","network":"oak"}
  {"result":"done"}
{"event":"watch","date":"2027-03-01","member":"ann","device":"tv","network":"elm"}
  {"result":"allow","basis":"home","travel_days_left":30}
{"event":"check_in","date":"2027-03-01","member":"ann","device":"phone","network":"elm"}
  {"result":"at_home"}
{"event":"watch","date":"2027-03-02","member":"ann","device":"laptop","network":"elm"}
  {"result":"allow","basis":"home","travel_days_left":30,"tied":false}
{"event":"check_in","date":"2027-03-02","member":"ann","device":"laptop","network":"elm"}
  {"result":"at_home","tied":false}
{"event":"watch","date":"2027-03-03","member":"ann","device":"laptop","network":"inn"}
  {"result":"verify","reason":"away_from_home","remedy":"get_travel_pass","grace_days_left":7}
{"event":"watch","date":"2027-03-04","member":"kit","device":"phone","network":"oak"}
  {"result":"allow","basis":"second_home","travel_days_left":30}
{"event":"watch","date":"2027-03-04","member":"kit","device":"dads-tv","network":"oak"}
  {"result":"allow","basis":"second_home","travel_days_left":30}
{"event":"check_in","date":"2027-03-05","member":"kit","device":"laptop","network":"elm"}
  {"result":"at_home"}
{"event":"watch","date":"2027-03-05","member":"kit","device":"console","network":"oak"}
  {"result":"allow","basis":"second_home","travel_days_left":30,"tied":false}
{"event":"watch","date":"2027-03-20","member":"ann","device":"laptop","network":"inn"}
  {"result":"allow","basis":"tied_device","travel_days_left":30}
{"event":"list_devices","date":"2027-03-20"}
  {"result":"devices","tied":["tv","phone","dads-tv","laptop"],"places":[{"device":"tv","member":"ann","checked_in_on":"2027-03-01"},{"device":"phone","member":"ann","checked_in_on":"2027-03-04"},{"device":"dads-tv","member":"kit","checked_in_on":"2027-03-04"},{"device":"laptop","member":"kit","checked_in_on":"2027-03-05"}]}
END

# A new device replaces the oldest one whose tie has run out.
set_policy devices_per_member=3
check <<'END'
{"event":"check_in","date":"2027-01-05","member":"ann","device":"a","network":"elm"}
  {"result":"at_home"}
{"event":"check_in","date":"2027-01-01","member":"ann","device":"b","network":"elm"}
  {"result":"at_home"}
{"event":"check_in","date":"2027-01-01","member":"ann","device":"c","network":"elm"}
  {"result":"at_home"}
{"event":"check_in","date":"2027-01-31","member":"ann","device":"d","network":"elm"}
  {"result":"at_home","tied":false}
{"event":"check_in","date":"2027-02-01","member":"ann","device":"d","network":"elm"}
  {"result":"at_home"}
{"event":"list_devices","date":"2027-02-01"}
  {"result":"devices","tied":["a","d"],"places":[{"device":"a","member":"ann","checked_in_on":"2027-01-05"},{"device":"c","member":"ann","checked_in_on":"2027-01-01"},{"device":"d","member":"ann","checked_in_on":"2027-02-01"}]}
{"event":"check_in","date":"2027-02-10","member":"ann","device":"e","network":"elm"}
  {"result":"at_home"}
{"event":"check_in","date":"2027-02-10","member":"ann","device":"a","network":"elm"}
  {"result":"at_home"}
{"event":"check_in","date":"2027-02-10","member":"ann","device":"b","network":"elm"}
  {"result":"at_home","tied":false}
{"event":"list_devices","date":"2027-01-01"}
  {"result":"devices","tied":["a","d","e"],"places":[{"device":"a","member":"ann","checked_in_on":"2027-02-10"},{"device":"d","member":"ann","checked_in_on":"2027-02-01"},{"device":"e","member":"ann","checked_in_on":"2027-02-10"}]}
END

# Removing a member releases the devices in their places, and brings back no warning.
set_policy devices_per_member=1
check <<'END'
{"event":"invite","date":"2027-06-01","member":"ben","role":"adult"}
  {"result":"done"}
{"event":"accept_invitation","date":"2027-06-01","member":"ben"}
  {"result":"done"}
{"event":"watch","date":"2027-06-01","member":"ann","device":"tablet","network":"inn"}
  {"result":"verify","reason":"away_from_home","remedy":"get_travel_pass","grace_days_left":7}
{"event":"check_in","date":"2027-06-02","member":"ben","device":"tablet","network":"elm"}
  {"result":"at_home"}
{"event":"check_in","date":"2027-06-02","member":"ann","device":"phone","network":"elm"}
  {"result":"at_home"}
{"event":"check_in","date":"2027-06-03","member":"ben","device":"phone","network":"elm"}
  {"result":"at_home"}
{"event":"watch","date":"2027-06-15","member":"ann","device":"tablet","network":"inn"}
  {"result":"allow","basis":"tied_device","travel_days_left":30}
{"event":"remove_member","member":"ben"}
  {"result":"done"}
{"event":"list_devices","date":"2027-06-15"}
  {"result":"devices","tied":["phone"],"places":[{"device":"phone","member":"ann","checked_in_on":"2027-06-03"}]}
{"event":"watch","date":"2027-06-15","member":"ann","device":"tablet","network":"inn"}
  {"result":"verify","reason":"away_from_home","remedy":"get_travel_pass","grace_days_left":7}
{"event":"invite","date":"2027-06-16","member":"ben","role":"adult"}
  {"result":"done"}
{"event":"accept_invitation","date":"2027-06-16","member":"ben"}
  {"result":"done"}
{"event":"watch","date":"2027-06-16","member":"ben","device":"laptop","network":"elm"}
  {"result":"allow","basis":"home","travel_days_left":30}
{"event":"list_devices","date":"2027-06-16"}
  {"result":"devices","tied":["phone","laptop"],"places":[{"device":"phone","member":"ann","checked_in_on":"2027-06-03"},{"device":"laptop","member":"ben","checked_in_on":"2027-06-16"}]}
END

# With no place for the device, the remedy is to release one, until the other's tie runs out.
set_policy devices_per_member=1 travel_days_per_year=0
check <<'END'
{"event":"check_in","date":"2027-04-01","member":"ann","device":"tv","network":"elm"}
  {"result":"at_home"}
{"event":"watch","date":"2027-04-01","member":"ann","device":"phone","network":"inn"}
  {"result":"verify","reason":"away_from_home","remedy":"release_device","then":"check_in_at_home","grace_days_left":7}
{"event":"watch","date":"2027-04-09","member":"ann","device":"phone","network":"inn"}
  {"result":"refuse","reason":"away_from_home","remedy":"release_device","then":"check_in_at_home","warned_on":"2027-04-01"}
{"event":"watch","date":"2027-04-10","member":"ann","device":"phone","network":"elm"}
  {"result":"allow","basis":"home","travel_days_left":0,"tied":false}
{"event":"watch","date":"2027-04-11","member":"ann","device":"phone","network":"inn"}
  {"result":"verify","reason":"away_from_home","remedy":"release_device","then":"check_in_at_home","grace_days_left":7}
{"event":"watch","date":"2027-04-11","member":"ben","device":"phone","network":"inn"}
  {"result":"verify","reason":"not_a_member","remedy":"ask_for_invitation","then":"check_in_at_home","grace_days_left":7}
{"event":"release_device","device":"tv"}
  {"result":"done"}
{"event":"watch","date":"2027-04-11","member":"ann","device":"phone","network":"inn"}
  {"result":"verify","reason":"away_from_home","remedy":"check_in_at_home","grace_days_left":7}
{"event":"check_in","date":"2027-04-11","member":"ann","device":"phone","network":"elm"}
  {"result":"at_home"}
{"event":"watch","date":"2027-04-11","member":"ann","device":"phone","network":"inn"}
  {"result":"allow","basis":"tied_device","travel_days_left":0}
{"event":"watch","date":"2027-05-01","member":"ann","device":"tv","network":"elm"}
  {"result":"allow","basis":"home","travel_days_left":0,"tied":false}
{"event":"watch","date":"2027-05-11","member":"ann","device":"laptop","network":"inn"}
  {"result":"verify","reason":"away_from_home","remedy":"release_device","then":"check_in_at_home","grace_days_left":7}
{"event":"watch","date":"2027-05-12","member":"ann","device":"laptop","network":"inn"}
  {"result":"verify","reason":"away_from_home","remedy":"check_in_at_home","grace_days_left":6}
END

# A limit below 1 is malformed.
for limit in 0 -1; do
  set_policy devices_per_member=$limit
  echo '{"event":"watch","date":"2027-05-01","member":"ann","device":"tv","network":"elm"}' |
    expect_exit 1 "$PROGRAM" household.json
  [ ! -s out ]
  grep -q devices_per_member err
done
