#!/bin/sh
# Travel passes, and a second home that spends no travel days.
set -eu
. "$(dirname "$0")/helpers.sh"

# A pass over New Year spends each year's allowance in turn.
set_policy travel_days_per_year=1
check <<'END'
{"event":"check_in","date":"2027-12-20","member":"ann","device":"tv","network":"elm"}
  {"result":"at_home"}
{"event":"issue_pass","member":"ann","from":"2027-12-30","through":"2027-12-29"}
  {"result":"rejected","reason":"pass_ends_before_it_starts"}
{"event":"issue_pass","member":"ann","from":"2027-12-30","through":"2028-01-13"}
  {"result":"rejected","reason":"pass_too_long"}
{"event":"issue_pass","member":"ann","from":"2027-12-30","through":"2028-01-12"}
  {"result":"done"}
{"event":"watch","date":"2027-12-30","member":"ann","device":"phone","network":"inn"}
  {"result":"allow","basis":"travel_day","travel_days_left":0}
{"event":"watch","date":"2027-12-30","member":"ann","device":"tablet","network":"inn"}
  {"result":"allow","basis":"travel_day","travel_days_left":0}
{"event":"watch","date":"2027-12-31","member":"ann","device":"phone","network":"inn"}
  {"result":"verify","reason":"no_travel_days","remedy":"check_in_at_home","grace_days_left":7}
{"event":"watch","date":"2028-01-01","member":"ann","device":"phone","network":"inn"}
  {"result":"allow","basis":"travel_day","travel_days_left":0}
{"event":"watch","date":"2028-01-02","member":"ann","device":"phone","network":"inn"}
  {"result":"verify","reason":"no_travel_days","remedy":"check_in_at_home","grace_days_left":7}
{"event":"watch","date":"2028-01-10","member":"ann","device":"phone","network":"inn"}
  {"result":"refuse","reason":"no_travel_days","remedy":"check_in_at_home","warned_on":"2028-01-02"}
END

# A second home is free only for its child, and only from its approval until it's dropped.
set_policy
check <<'END'
{"event":"invite","date":"2027-01-01","member":"kit","role":"child"}
  {"result":"done"}
{"event":"accept_invitation","date":"2027-01-01","member":"kit"}
  {"result":"done"}
{"event":"request_second_home","member":"ann","network":"oak"}
  {"result":"rejected","reason":"not_a_child"}
{"event":"request_second_home","member":"kit","network":"elm"}
  {"result":"rejected","reason":"already_a_home"}
{"event":"request_second_home","member":"kit","network":"ash"}
  {"result":"done"}
{"event":"request_second_home","member":"kit","network":"oak"}
  {"result":"done"}
{"event":"approve_second_home","member":"kit","network":"ash"}
  {"result":"rejected","reason":"not_requested"}
{"event":"issue_pass","member":"kit","from":"2027-03-01","through":"2027-03-14"}
  {"result":"done"}
{"event":"watch","date":"2027-03-01","member":"kit","device":"tablet","network":"oak"}
  {"result":"allow","basis":"travel_day","travel_days_left":29}
{"event":"approve_second_home","member":"kit","network":"oak"}
  {"result":"done"}
{"event":"watch","date":"2027-03-02","member":"kit","device":"tablet","network":"oak"}
  {"result":"allow","basis":"second_home","travel_days_left":29}
{"event":"watch","date":"2027-03-02","member":"ann","device":"phone","network":"oak"}
  {"result":"verify","reason":"away_from_home","remedy":"get_travel_pass","grace_days_left":7}
{"event":"drop_second_home","member":"kit","network":"oak"}
  {"result":"done"}
{"event":"watch","date":"2027-03-03","member":"kit","device":"tablet","network":"oak"}
  {"result":"allow","basis":"tied_device","travel_days_left":29}
{"event":"watch","date":"2027-03-03","member":"kit","device":"dads-tv","network":"oak"}
  {"result":"allow","basis":"travel_day","travel_days_left":28}
END
