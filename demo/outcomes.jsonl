{"result":"allow","basis":"home","travel_days_left":30}
{"result":"allow","basis":"tied_device","travel_days_left":30}
{"result":"verify","reason":"away_from_home","remedy":"get_travel_pass","grace_days_left":7}
{"result":"done"}
{"result":"allow","basis":"verified","travel_days_left":30}
{"result":"refuse","reason":"away_from_home","remedy":"get_travel_pass","warned_on":"2027-02-01"}
{"result":"done"}
{"result":"verify","reason":"not_a_member","remedy":"accept_invitation","grace_days_left":7}
{"result":"done"}
{"result":"at_home"}
{"result":"devices","tied":["tablet"]}
{"result":"rejected","reason":"owner_cannot_leave"}
{"result":"done"}
{"result":"allow","basis":"travel_day","travel_days_left":29}
{"result":"allow","basis":"travel_day","travel_days_left":29}
{"result":"done"}
{"result":"verify","reason":"away_from_home","remedy":"get_second_home_approved","grace_days_left":7}
{"result":"done"}
{"result":"allow","basis":"second_home","travel_days_left":30}
{"result":"done"}
{"result":"allow","basis":"home","travel_days_left":29}
{"result":"rejected","reason":"moved_too_recently"}
