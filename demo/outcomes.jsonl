{"result":"allow","basis":"home"}
{"result":"allow","basis":"tied_device"}
{"result":"verify","reason":"away_from_home","remedy":"check_in_at_home","grace_days_left":7}
{"result":"refuse","reason":"away_from_home","remedy":"check_in_at_home","warned_on":"2027-02-01"}
