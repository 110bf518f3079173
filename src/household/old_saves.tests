// What earlier releases saved, for saved.tests. Days are numbered as in fixtures.tests.
import json
import ../household { Household }

// Saves the household as the release before promises did.
pub fn as_version_1(plan: Household) -> Text {
  saved = json.encode(plan)
    .replace(`,"former_home":` + json.encode(plan.former_home), "")
    .replace(`,"first_date":"2027-01-01"`, "")
  (before, rest) = saved.cut_text(`"promises":`)
  (_, after) = (rest else panic("it has promises")).cut_text(`"verifications":`)
  before.replace(`"stet_version":2,`, "") + `"verifications":` + (after else panic("they're next"))
}

pub fn without_latest_date(plan: Household) -> Text {
  json.encode(plan).replace(`,"latest_date":` + json.encode(plan.latest_date), "")
}

// The rest are written out in full, so that no change to the library can change them.

// Version 1, before verified days were counted. Ann was warned about her TV on day 0, and verified.
pub const verified_on_day_0: Text =
  `{"policy":{"tie_days":30,"grace_days":7,"max_members":4,"invitation_days":14,`
    + `"travel_days_per_year":30,"max_pass_days":14,"days_between_moves":90},"owner":"ann",`
    + `"home":"elm","members":{"ann":{"role":"adult"}},"former_members":[],"invitations":{},`
    + `"ties":{},"passes":{},"travel_dates":[],`
    + `"warnings":[[{"person":"ann","device":"tv"},"2027-01-01"]],`
    + `"verifications":[{"date":"2027-01-01","member":"ann","device":"tv"}],`
    + `"latest_date":"2027-01-01"}`

// Version 1. Ann was warned about her TV on day 0, and it came home on day 1.
pub const warned_and_then_tied: Text =
  `{"policy":{"tie_days":30,"grace_days":7,"max_members":4,"invitation_days":14,`
    + `"travel_days_per_year":30,"max_pass_days":14,"days_between_moves":90},"owner":"ann",`
    + `"home":"elm","home_seen_on":"2027-01-02","members":{"ann":{"role":"adult"}},`
    + `"former_members":[],"invitations":{},`
    + `"ties":{"tv":{"home":"elm","checked_in_on":"2027-01-02"}},"passes":{},"travel_dates":[],`
    + `"warnings":[[{"person":"ann","device":"tv"},"2027-01-01"]],`
    + `"verifications":[],"verified_dates":[],"latest_date":"2027-01-02"}`

// Version 1. On day 0, Ann was warned about her TV, and the stranger Zed was warned too.
pub const member_and_stranger_warned: Text =
  `{"policy":{"tie_days":30,"grace_days":7,"max_members":4,"invitation_days":14,`
    + `"travel_days_per_year":30,"max_pass_days":14,"days_between_moves":90},"owner":"ann",`
    + `"home":"elm","members":{"ann":{"role":"adult"}},"former_members":[],"invitations":{},`
    + `"ties":{},"passes":{},"travel_dates":[],"warnings":[`
    + `[{"person":"ann","device":"tv"},"2027-01-01"],[{"person":"zed"},"2027-01-01"]],`
    + `"verifications":[],"verified_dates":[],"latest_date":"2027-01-01"}`

// Version 2. Ann was told of 7 days on day 0. The period became 9, and she verified on day 8.
pub const verified_without_promise: Text =
  `{"stet_version":2,"policy":{"tie_days":30,"grace_days":9,"max_members":4,`
    + `"invitation_days":14,"travel_days_per_year":30,"max_pass_days":14,"days_between_moves":90},`
    + `"owner":"ann","home":"elm","members":{"ann":{"role":"adult"}},"former_members":[],`
    + `"invitations":{},"ties":{},"passes":{},"travel_dates":[],`
    + `"warnings":[[{"person":"ann","device":"tv"},"2027-01-01"]],`
    + `"promises":[[{"person":"ann","device":"tv"},{"warned_on":"2027-01-01","grace_days":7}]],`
    + `"verifications":[{"date":"2027-01-09","member":"ann","device":"tv"}],"verified_dates":[],`
    + `"latest_date":"2027-01-09"}`

// Version 2, with no travel days. The family moved from "elm" to "fir" on day 0.
pub const moved_without_former_home: Text =
  `{"stet_version":2,"policy":{"tie_days":30,"grace_days":7,"max_members":4,`
    + `"invitation_days":14,"travel_days_per_year":0,"max_pass_days":14,"days_between_moves":90},`
    + `"owner":"ann","home":"fir","moved_on":"2027-01-01","home_seen_on":"2027-01-01",`
    + `"members":{"ann":{"role":"adult"}},"former_members":[],"invitations":{},`
    + `"ties":{"tv":{"home":"elm","checked_in_on":"2027-01-01"}},"passes":{},"travel_dates":[],`
    + `"warnings":[],"promises":[],"verifications":[],"verified_dates":[],`
    + `"latest_date":"2027-01-01"}`
