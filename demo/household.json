{
  "owner": "ann",
  "home": "elm",
  "policy": {
    "tie_days": 30,
    "grace_days": 7,
    "max_members": 4,
    "invitation_days": 14,
    "travel_days_per_year": 30,
    "max_pass_days": 14,
    "days_between_moves": 90
  }
}
