{"result":"allow","basis":"home"}
{"result":"allow","basis":"tied_device"}
{"result":"verify","reason":"away_from_home","remedy":"check_in_at_home","grace_days_left":7}
{"result":"refuse","reason":"away_from_home","remedy":"check_in_at_home","warned_on":"2027-02-01"}
{"result":"done"}
{"result":"verify","reason":"not_a_member","remedy":"accept_invitation","grace_days_left":7}
{"result":"done"}
{"result":"at_home"}
{"result":"devices","tied":["tablet"]}
{"result":"rejected","reason":"owner_cannot_leave"}
