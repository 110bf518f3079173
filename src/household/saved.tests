// Saving a household, and reading one that this release or an earlier one saved.
import json
import ../events
import ../fixtures { day, family, pass, remedy_in, usual_policy, visit }
import ../generator { Limits, Step, history_of }
import ./old_saves

test "a saved household reads back the same" (limits: Limits, steps: [Step; 40]) {
  var plan = family(limits.policy())
  _ = events.replay(edit plan, history_of(steps))
  expect json.decode_saved<Household>(json.encode(plan)) == plan
}

// `==` ignores the order of a Map, which list_devices shows.
test "saving and reading back between events changes no outcome" (
  limits: Limits,
  steps: [Step; 40],
) {
  var kept = family(limits.policy()), restored = family(limits.policy())
  for event in history_of(steps) {
    restored = json.decode_saved<Household>(json.encode(restored))
    expect events.apply(edit restored, event) == events.apply(edit kept, event)
  }
}

test "a saved household that breaks its limits isn't read" {
  var plan = family()
  plan.request_second_home("kit", "oak")
  plan.issue_pass("ann", pass(0, 0))
  expect plan.watch(visit(0, "ann", "tv", "inn")) is :allow(_)
  expect plan.watch(visit(0, "kit", "tv", "inn")) is :verify(_)
  plan.record_verification(Verification { date: day(0), member: "kit", device: "tv" })

  (right, wrong) = each(
    (`"max_members":4`, `"max_members":1`),
    (`"owner":"ann"`, `"owner":"zed"`),
    (`"travel_days_per_year":30`, `"travel_days_per_year":0`),
    (`"role":"child"`, `"role":"adult"`),
    (`"member":"kit"`, `"member":"zed"`),
  )
  damaged = each(json.encode(plan), old_saves.as_version_1(plan)).replace(right, wrong)
  expect json.decode_saved<Household>(damaged) fails json.Error { .. }
}

test "a saved household that breaks its limit on verified days isn't read" {
  var plan = family(Policy { ..usual_policy, grace_days: 1, verified_days_per_year: 3 })
  for on_day in 0..3 {
    device = DeviceId("tv {on_day}")
    expect plan.watch(visit(on_day, "ann", device, "inn")) is :verify(_)
    plan.record_verification(Verification { date: day(on_day), member: "ann", device })
  }

  (right, wrong) = each(
    (`"verified_days_per_year":3`, `"verified_days_per_year":2`),
    (`"grace_days":1`, `"grace_days":3`),
    (`"2027-01-02","2027-01-03"`, `"2027-01-03"`),
    (`["ann",2027]`, `["kit",2027]`),
  )
  damaged = each(json.encode(plan), old_saves.as_version_1(plan)).replace(right, wrong)
  expect json.decode_saved<Household>(damaged) fails json.Error { .. }
}

test "a saved household that breaks its limit on devices isn't read" {
  var plan = family(Policy { ..usual_policy, devices_per_member: 2 })
  expect plan.check_in(visit(0, "ann", "tv", "elm"))
  expect plan.check_in(visit(0, "ann", "phone", "elm"))
  expect plan.check_in(visit(0, "kit", "tablet", "elm"))
  expect json.decode_saved<Household>(json.encode(plan)) == plan

  (right, wrong) = each(
    (`"devices_per_member":2`, `"devices_per_member":1`),
    (`"devices_per_member":2`, `"devices_per_member":0`),
    (`,"devices_per_member":2`, ""),
    (`"holder":"kit"`, `"holder":"ann"`),
    (`"holder":"kit"`, `"holder":"zed"`),
    (`,"holder":"kit"`, ""),
  )
  damaged = json.encode(plan).replace(right, wrong)
  expect json.decode_saved<Household>(damaged) fails json.Error { .. }
}

// The rest are about what earlier releases saved.

test "a household that was saved without promises loses nothing else" (
  limits: Limits,
  steps: [Step; 40],
) {
  var plan = family(limits.policy())
  _ = events.replay(edit plan, history_of(steps))
  saved = old_saves.as_version_1(plan)
  expect old_saves.as_version_1(json.decode_saved<Household>(saved)) == saved
}

test "a household that an earlier release saved is read, and its verification still counts" {
  var plan = json.decode_saved<Household>(old_saves.verified_on_day_0)
  expect plan.watch(visit(0, "ann", "tv", "inn")) is :allow(_)
  expect plan.watch(visit(1, "ann", "tv", "inn"))
    == :verify(Warned { reason: :away_from_home, remedy: :get_travel_pass, grace_days_left: 6 })
}

test "a device in a household that an earlier release saved can be released" {
  var plan = json.decode_saved<Household>(old_saves.warned_and_then_tied)
  expect plan.is_tied("tv", day(20)) and plan.places() is none
  plan.release_device("tv")
  expect plan.watch(visit(20, "ann", "tv", "inn")) is :verify(Warned { grace_days_left: 7, .. })
}

test "an old save's warnings count as promises, and nothing else in it does" {
  var plan = json.decode_saved<Household>(old_saves.member_and_stranger_warned)
  if each(false, true) {
    expect plan.check_in(visit(0, "ann", "tv", "elm"))
    plan.release_device("tv")
  }

  plan.set_grace_days(2)
  plan = json.decode_saved<Household>(json.encode(plan))
  expect plan.watch(visit(1, "ann", "phone", "inn")) is :verify(Warned { grace_days_left: 2, .. })
  for told in [visit(4, "ann", "tv", "inn"), visit(4, "zed", "tablet", "inn")] {
    expect plan.watch(told) is :verify(Warned { grace_days_left: 3, .. })
    expect plan.watch(Visit { ..told, date: day(8) }) is :refuse(_)
  }
}

test "a date that an earlier release saved as verified outlasts a shorter period" {
  var plan = json.decode_saved<Household>(old_saves.verified_without_promise)
  plan.set_grace_days(7)
  expect plan.watch(visit(8, "ann", "tv", "inn")) is :allow(_)
  expect plan.watch(visit(9, "ann", "tv", "inn")) is :refuse(_)
}

test "a move that an earlier release saved can't be undone, but the next one can" {
  var plan = json.decode_saved<Household>(old_saves.moved_without_former_home)
  expect remedy_in(plan.watch(visit(1, "ann", "phone", "elm"))) == :check_in_at_home
  expect plan.declare_move("elm", day(1)) fails :moved_too_recently
  plan.declare_move("ash", day(90))
  plan.declare_move("fir", day(91))
}

test "an earlier save whose home was never used counts from its next event" {
  var plan = family(Policy { ..usual_policy, travel_days_per_year: 0 })
  plan = json.decode_saved<Household>(json.encode(plan).replace(`,"first_date":"2027-01-01"`, ""))
  expect remedy_in(plan.watch(visit(100, "ann", "tv", "fir"))) == :check_in_at_home
  expect remedy_in(plan.watch(visit(130, "ann", "tv", "fir"))) == :check_in_at_home
  expect remedy_in(plan.watch(visit(131, "ann", "tv", "fir"))) == :declare_move
}

test "a household that was saved without a latest date is still read" {
  saved = old_saves.without_latest_date(family())
  expect json.decode_saved<Household>(saved).latest_date is none
}

test "a late event doesn't backdate its warning in a household that was saved with no latest date" {
  var plan = family()
  expect plan.watch(visit(59, "ann", "phone", "elm")) is :allow(_)
  plan = json.decode_saved<Household>(old_saves.without_latest_date(plan))
  expect plan.latest_date is none

  expect plan.watch(visit(20, "ann", "tv", "inn")) is :verify(Warned { grace_days_left: 7, .. })
  expect plan.watch(visit(59, "ann", "tv", "inn")) is :verify(Warned { grace_days_left: 7, .. })
  expect plan.watch(visit(67, "ann", "tv", "inn")) is :refuse(_)
}

test "a release doesn't backdate warnings in a household that was saved with no latest date" {
  var plan = family()
  plan.request_second_home("kit", "oak")
  plan.approve_second_home("kit", "oak")
  expect plan.check_in(visit(59, "kit", "tv", "oak"))
  plan = json.decode_saved<Household>(old_saves.without_latest_date(plan))
  expect plan.latest_date is none

  plan.release_device("tv")
  expect plan.watch(visit(20, "ann", "phone", "inn")) is :verify(_)
  expect plan.warned_on("ann", "phone") == day(59)
}

// This reads the saved text, so that it also covers a field that's added later. It skips a pass's
// dates, which say nothing of when the pass was issued.
fn event_dates_in(saved: Str) -> List<Date> {
  without_passes = saved.replace(`"from":"`, `"pass `).replace(`"through":"`, `"pass `)
  without_passes.split('"').filter_map(text => Date.parse(text))
}

test "a late warning is dated by the newest event that a saved household shows" (
  limits: Limits,
  steps: [Step; 40],
  has_latest_date: Bool,
) {
  var plan = family(limits.policy())
  for event in history_of(steps) {
    _ = events.apply(edit plan, event)
    saved = if has_latest_date { json.encode(plan) } else { old_saves.without_latest_date(plan) }
    late = visit(-100, "zed", "tv", "inn")
    var restored = json.decode_saved<Household>(saved)
    expect restored.watch(late) is :verify(_)
    expect restored.warned_on("zed", "tv") == (event_dates_in(saved) + [late.date]).max()
  }
}
