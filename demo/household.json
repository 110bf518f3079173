{
  "owner": "ann",
  "home": "elm",
  "policy": {
    "tie_days": 30,
    "grace_days": 7
  }
}
