#!/bin/sh
# Moves, and the remedies that are named once no travel days are left.
set -eu
. "$(dirname "$0")/helpers.sh"

set_policy travel_days_per_year=0

# A family that moved to a hotel is told to move back, and can. That starts the wait anew.
check <<'END'
{"event":"watch","date":"2027-01-01","member":"ann","device":"tv","network":"elm"}
  {"result":"allow","basis":"home","travel_days_left":0}
{"event":"watch","date":"2027-02-01","member":"ann","device":"phone","network":"inn"}
  {"result":"verify","reason":"away_from_home","remedy":"declare_move","grace_days_left":7}
{"event":"declare_move","date":"2027-02-01","network":"inn"}
  {"result":"done"}
{"event":"watch","date":"2027-02-03","member":"ann","device":"tv","network":"elm"}
  {"result":"verify","reason":"away_from_home","remedy":"declare_move","grace_days_left":7}
{"event":"watch","date":"2027-02-03","member":"ann","device":"tv","network":"fir"}
  {"result":"verify","reason":"away_from_home","remedy":"check_in_at_home","grace_days_left":7}
{"event":"watch","date":"2027-02-11","member":"ann","device":"tv","network":"elm"}
  {"result":"refuse","reason":"away_from_home","remedy":"declare_move","warned_on":"2027-02-03"}
{"event":"declare_move","date":"2027-02-11","network":"fir"}
  {"result":"rejected","reason":"moved_too_recently"}
{"event":"declare_move","date":"2027-01-31","network":"elm"}
  {"result":"rejected","reason":"moved_too_recently"}
{"event":"declare_move","date":"2027-02-11","network":"elm"}
  {"result":"done"}
{"event":"watch","date":"2027-02-11","member":"ann","device":"tv","network":"elm"}
  {"result":"allow","basis":"home","travel_days_left":0}
{"event":"declare_move","date":"2027-02-12","network":"inn"}
  {"result":"rejected","reason":"moved_too_recently"}
{"event":"declare_move","date":"2027-05-11","network":"inn"}
  {"result":"rejected","reason":"moved_too_recently"}
{"event":"declare_move","date":"2027-05-12","network":"inn"}
  {"result":"done"}
{"event":"declare_move","date":"2027-05-12","network":"elm"}
  {"result":"done"}
END

# Only an adult is told to move back. A return once the wait is over is an ordinary move.
check <<'END'
{"event":"invite","date":"2027-01-01","member":"kit","role":"child"}
  {"result":"done"}
{"event":"accept_invitation","date":"2027-01-01","member":"kit"}
  {"result":"done"}
{"event":"declare_move","date":"2027-01-01","network":"fir"}
  {"result":"done"}
{"event":"watch","date":"2027-01-02","member":"kit","device":"tablet","network":"elm"}
  {"result":"verify","reason":"away_from_home","remedy":"request_second_home","grace_days_left":7}
{"event":"watch","date":"2027-03-31","member":"ann","device":"tv","network":"fir"}
  {"result":"allow","basis":"home","travel_days_left":0}
{"event":"watch","date":"2027-03-31","member":"ann","device":"phone","network":"elm"}
  {"result":"verify","reason":"away_from_home","remedy":"declare_move","grace_days_left":7}
{"event":"watch","date":"2027-04-01","member":"ann","device":"phone","network":"elm"}
  {"result":"verify","reason":"away_from_home","remedy":"check_in_at_home","grace_days_left":6}
{"event":"declare_move","date":"2027-04-01","network":"elm"}
  {"result":"done"}
{"event":"declare_move","date":"2027-04-02","network":"fir"}
  {"result":"done"}
{"event":"declare_move","date":"2027-04-03","network":"elm"}
  {"result":"rejected","reason":"moved_too_recently"}
END

# After a real move, following declare_move at the old home shuts the family out of its new one.
check <<'END'
{"event":"declare_move","date":"2027-01-01","network":"fir"}
  {"result":"done"}
{"event":"watch","date":"2027-02-01","member":"ann","device":"tv","network":"fir"}
  {"result":"allow","basis":"home","travel_days_left":0}
{"event":"invite","date":"2027-02-02","member":"ben","role":"adult"}
  {"result":"done"}
{"event":"watch","date":"2027-02-02","member":"ben","device":"pc","network":"elm"}
  {"result":"verify","reason":"not_a_member","remedy":"accept_invitation","then":"declare_move","grace_days_left":7}
{"event":"watch","date":"2027-02-02","member":"ann","device":"laptop","network":"elm"}
  {"result":"verify","reason":"away_from_home","remedy":"declare_move","grace_days_left":7}
{"event":"declare_move","date":"2027-02-02","network":"elm"}
  {"result":"done"}
{"event":"watch","date":"2027-03-03","member":"ann","device":"tv","network":"fir"}
  {"result":"allow","basis":"tied_device","travel_days_left":0}
{"event":"watch","date":"2027-03-04","member":"ann","device":"tv","network":"fir"}
  {"result":"verify","reason":"away_from_home","remedy":"check_in_at_home","grace_days_left":7}
{"event":"watch","date":"2027-05-02","member":"ann","device":"tv","network":"fir"}
  {"result":"refuse","reason":"away_from_home","remedy":"check_in_at_home","warned_on":"2027-03-04"}
{"event":"watch","date":"2027-05-03","member":"ann","device":"tv","network":"fir"}
  {"result":"refuse","reason":"away_from_home","remedy":"declare_move","warned_on":"2027-03-04"}
{"event":"declare_move","date":"2027-05-03","network":"fir"}
  {"result":"done"}
END

# A home that has never been used counts as unused since the household's first event.
check <<'END'
{"event":"watch","date":"2027-01-01","member":"ann","device":"tv","network":"fir"}
  {"result":"verify","reason":"away_from_home","remedy":"check_in_at_home","grace_days_left":7}
{"event":"watch","date":"2027-01-31","member":"ann","device":"tv","network":"fir"}
  {"result":"refuse","reason":"away_from_home","remedy":"check_in_at_home","warned_on":"2027-01-01"}
{"event":"watch","date":"2027-02-01","member":"ann","device":"tv","network":"fir"}
  {"result":"refuse","reason":"away_from_home","remedy":"declare_move","warned_on":"2027-01-01"}
{"event":"watch","date":"2027-06-01","member":"ann","device":"tv","network":"fir"}
  {"result":"refuse","reason":"away_from_home","remedy":"declare_move","warned_on":"2027-01-01"}
{"event":"declare_move","date":"2027-06-01","network":"fir"}
  {"result":"done"}
{"event":"watch","date":"2027-06-01","member":"ann","device":"tv","network":"fir"}
  {"result":"allow","basis":"home","travel_days_left":0}
END

# A child isn't told to replace a waiting request, unless it's for what's now the main home.
check <<'END'
{"event":"invite","date":"2027-01-01","member":"kit","role":"child"}
  {"result":"done"}
{"event":"accept_invitation","date":"2027-01-01","member":"kit"}
  {"result":"done"}
{"event":"request_second_home","member":"kit","network":"oak"}
  {"result":"done"}
{"event":"watch","date":"2027-02-01","member":"kit","device":"tablet","network":"inn"}
  {"result":"verify","reason":"away_from_home","remedy":"check_in_at_home","grace_days_left":7}
{"event":"watch","date":"2027-02-01","member":"kit","device":"tablet","network":"oak"}
  {"result":"verify","reason":"away_from_home","remedy":"get_second_home_approved","grace_days_left":7}
{"event":"drop_second_home","member":"kit","network":"oak"}
  {"result":"done"}
{"event":"watch","date":"2027-02-02","member":"kit","device":"tablet","network":"inn"}
  {"result":"verify","reason":"away_from_home","remedy":"request_second_home","grace_days_left":6}
{"event":"request_second_home","member":"kit","network":"oak"}
  {"result":"done"}
{"event":"declare_move","date":"2027-02-03","network":"oak"}
  {"result":"done"}
{"event":"watch","date":"2027-02-03","member":"kit","device":"tablet","network":"inn"}
  {"result":"verify","reason":"away_from_home","remedy":"request_second_home","grace_days_left":5}
END
