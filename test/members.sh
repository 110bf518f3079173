#!/bin/sh
# Joining and leaving a household.
set -eu
. "$(dirname "$0")/helpers.sh"

# Two people are invited to a household with room for one. Cy can join once Ben has been removed.
set_policy max_members=2
check <<'END'
{"event":"accept_invitation","date":"2027-03-01","member":"ben"}
  {"result":"rejected","reason":"no_invitation"}
{"event":"invite","date":"2027-03-01","member":"ben","role":"adult"}
  {"result":"done"}
{"event":"invite","date":"2027-02-28","member":"ben","role":"child"}
  {"result":"rejected","reason":"has_newer_invitation"}
{"event":"invite","date":"2027-03-01","member":"cy","role":"adult"}
  {"result":"done"}
{"event":"watch","date":"2027-03-01","member":"cy","device":"pc","network":"elm"}
  {"result":"verify","reason":"not_a_member","remedy":"accept_invitation","grace_days_left":7}
{"event":"accept_invitation","date":"2027-03-02","member":"ben"}
  {"result":"done"}
{"event":"invite","date":"2027-03-02","member":"ben","role":"adult"}
  {"result":"rejected","reason":"already_a_member"}
{"event":"accept_invitation","date":"2027-03-02","member":"cy"}
  {"result":"rejected","reason":"household_full"}
{"event":"watch","date":"2027-03-09","member":"cy","device":"pc","network":"elm"}
  {"result":"refuse","reason":"not_a_member","remedy":"get_own_plan","warned_on":"2027-03-01"}
{"event":"remove_member","member":"ann"}
  {"result":"rejected","reason":"owner_cannot_leave"}
{"event":"remove_member","member":"ben"}
  {"result":"done"}
{"event":"watch","date":"2027-03-15","member":"cy","device":"pc","network":"inn"}
  {"result":"refuse","reason":"not_a_member","remedy":"accept_invitation","then":"get_travel_pass","warned_on":"2027-03-01"}
{"event":"accept_invitation","date":"2027-03-15","member":"cy"}
  {"result":"done"}
{"event":"watch","date":"2027-03-15","member":"cy","device":"pc","network":"inn"}
  {"result":"verify","reason":"away_from_home","remedy":"get_travel_pass","grace_days_left":7}
END
