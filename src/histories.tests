// Generated histories of a small family, checked against a model of the rules.
import json
import random
import time { Date }
import ./answers { Basis, Reason, Refused, Remedy, Warned }
import ./events { Event, Everyone, Invite, MemberOnDate, Move, Outcome }
import ./fixtures { day, family, pass, remedy_in, usual_policy, visit }
import ./generator { GraceDays, Limits, Step, history_of, random_step }
import ./household { Household, Role, Verification, Visit }
import ./model { Model, as_counted }
import ./names { DeviceId, MemberId, Network }
import ./policy { Policy }
import ./proved { Choices }
import ./rejections { Rejection }

// Nobody is refused within the days of grace that they were told were left.
fn expect_promises_kept(history: [Event], outcomes: [Outcome]) {
  var promises = List<(Visit, Int)>()
  for at, event in history {
    (:watch(visit), :answered(answer)) = (as_counted(event), outcomes[at]) else continue
    match answer {
      :allow(_) => {}
      :verify(warned) => promises.push((visit, warned.grace_days_left))
      :refuse(_) => for (told, days_left) in promises {
        if told.member == visit.member and told.device == visit.device {
          expect time.days_between(told.date, visit.date) > days_left
        }
      }
    }
  }
}

// Nobody has verifications accepted on more dates in a year than the policy allows.
fn expect_verifying_limited(policy: Policy, history: [Event], outcomes: [Outcome]) {
  limit = policy.verified_days_per_year else return
  var accepted = Set<(MemberId, Date)>()
  for at, event in history {
    (:record_verification(passed), :done) = (as_counted(event), outcomes[at]) else continue
    accepted.add((passed.member, passed.date))
    expect accepted.count(
      ((member, date)) => member == passed.member and date.year == passed.date.year
    ) <= limit
  }
}

fn compare_with_model(limits: Limits, steps: [Step]) -> List<Outcome> {
  var plan = family(limits.policy()), model = Model { policy: limits.policy() }
  history = history_of(steps)
  outcomes = events.replay(edit plan, history)
  expect_promises_kept(history, outcomes)
  expect_verifying_limited(limits.policy(), history, outcomes)
  for at, event in history { expect outcomes[at] == model.apply(event) }

  outcomes
}

test "every outcome matches the model's" (limits: Limits, steps: [Step; 40]) {
  _ = compare_with_model(limits, steps)
}

// The family above dates from long before its history. Here the first event is drawn too, and with
// no travel days, each answer shows whether the main home counts as unused.
test "a new household's first outcomes match the model's" (limits: Limits, steps: [Step; 8]) {
  policy = Policy { ..limits.policy(), travel_days_per_year: 0 }
  var plan = Household(policy, "ann", "elm")
  var model = Model { policy, members: ["ann"], children: [], ever_joined: ["ann"], dates: [] }
  for event in history_of(steps) {
    expect events.apply(edit plan, event) == model.apply(event)
    for on_day in 345..375 {
      var trial = copy plan, trial_model = copy model
      attempt = Event.watch(visit(on_day, "ann", "laptop", "train"))
      expect events.apply(edit trial, attempt) == trial_model.apply(attempt)
    }
  }
}

// Other histories seldom verify on a day that only a longer period gave, and then shorten it.
test "verifying between changes of grace period matches the model" (
  limits: Limits,
  steps: [Step; 12],
  periods: [(GraceDays, GraceDays); 12],
) {
  var mixed = List<Step>()
  for at, step in steps {
    (first, second) = periods[at]
    mixed.push(Step { ..step, actions: [:set_grace(first), :verify, :set_grace(second)] })
    mixed.push(Step { ..step, wait: 0, actions: [:watch_away, :watch, step.actions[0]] })
  }

  _ = compare_with_model(limits, mixed)
}

// A comparison says nothing about an outcome that never comes up, so these histories are fixed.
test "long histories match the model, and reach every basis, reason, remedy and rejection" {
  var rng = random.new(1), outcomes = List<Outcome>()
  for _ in 0..200 {
    limits = Limits {
      tie: rng.below(4),
      grace: rng.below(4),
      travel: rng.below(4),
      moves: rng.below(4),
      has_spare_place: rng.below(2) == 0,
      spare_verified: if rng.below(3) == 0 { none } else { rng.below(2) },
      places: if rng.below(3) == 0 { none } else { 1 + rng.below(2) },
    }

    var steps = List<Step>()
    for _ in 0..150 { steps.push(random_step(edit rng)) }
    outcomes.append(compare_with_model(limits, steps))
  }

  for basis in Basis.all {
    expect outcomes.any(seen => seen is :answered(:allow(allowed)) and allowed.basis == basis)
  }

  for reason in Reason.all {
    expect outcomes.any(seen => seen is :answered(:refuse(refused)) and refused.reason == reason)
  }

  for remedy in Remedy.all {
    expect outcomes.any(seen => seen is :answered(:refuse(refused)) and refused.remedy == remedy)
  }

  for step in [Remedy.get_travel_pass, :check_in_at_home] {
    expect outcomes.any(seen => seen is :answered(:refuse(refused)) and refused.then == step)
  }

  expect outcomes.has(:checked_in_untied)
  expect outcomes.any(seen => seen is :answered(:allow(allowed)) and allowed.tied == false)
  for rejection in Rejection.all { expect outcomes.has(:rejected(rejection)) }
}

test "every remedy restores access, and a member can verify when asked" (
  limits: Limits,
  steps: [Step; 40],
) {
  var plan = family(limits.policy())
  for event in history_of(steps) {
    if event is :watch(visit) {
      for role in Role.all {
        for place in 0..2 {
          expect proved.remedy_restores_access(plan, visit, Choices { role, place })
        }
      }

      expect proved.verifying_restores_access(plan, visit)
    }

    outcome = events.apply(edit plan, event)
    if event is :watch(visit)
        and outcome is :answered(answer)
        and remedy_in(answer) == :get_own_plan {
      expect plan.invite(visit.member, :adult, visit.date) fails :household_full
    }
  }
}

test "the second step is the remedy that's named once the invitation is accepted" (
  limits: Limits,
  steps: [Step; 40],
  role: Role,
) {
  var plan = family(limits.policy())
  for event in history_of(steps) {
    if as_counted(event) is :watch(attempt) {
      var trial = copy plan
      _ = events.apply(edit trial, :invite(Invite {
        date: attempt.date,
        member: attempt.member,
        role,
      }))

      if trial.watch(attempt) is :verify(Warned { remedy: :accept_invitation, then, .. })
          | :refuse(Refused { remedy: :accept_invitation, then, .. }) {
        trial.accept_invitation(attempt.member, attempt.date)
        expect then == remedy_in(trial.watch(attempt))
      }
    }

    _ = events.apply(edit plan, event)
  }
}

// Gives an event the service's date, as if it came on time from a device whose clock is out by
// `error` days. Only a watch or a verification has a slow clock, since any other event would then
// look late.
fn misdated(event: Event, error: Int) -> Event {
  match event {
    :watch(visit) => :watch(Visit { ..visit, date: off(visit.date, error), today: visit.date })
    :check_in(visit) =>
      :check_in(Visit { ..visit, date: off(visit.date, error.abs()), today: visit.date })
    :invite(sent) => :invite(Invite { ..sent, date: off(sent.date, error.abs()), today: sent.date })
    :accept_invitation(reply) => :accept_invitation(MemberOnDate {
      ..reply,
      date: off(reply.date, error.abs()),
      today: reply.date,
    })
    :declare_move(move) =>
      :declare_move(Move { ..move, date: off(move.date, error.abs()), today: move.date })
    :record_verification(passed) => :record_verification(Verification {
      ..passed,
      date: off(passed.date, error),
      today: passed.date,
    })
    else => event
  }
}

fn off(date: Date, days: Int) -> Date { date.plus_days(days) else panic("it's in the calendar") }

test "given today's date, wrong clocks change no outcome and leave no trace" (
  limits: Limits,
  steps: [Step; 40],
  errors: [i16; 7],
) {
  var right = family(limits.policy()), wrong = family(limits.policy())
  for at, event in history_of(steps) {
    true_event = as_counted(event)
    expect events.apply(edit wrong, misdated(true_event, errors[at % errors.size]))
      == events.apply(edit right, true_event)
    expect wrong == right
  }
}

// Rebuilds a household from an altered log, as README.md says to.
fn rebuilt(policy: Policy, log: [Event]) -> Household {
  var plan = family(policy)
  _ = events.replay(edit plan, log)
  expect events.apply(edit plan, :reset_warnings(Everyone {})) == :done
  plan
}

// The policy and the log may have been altered in any way, so no replayed answer counts as shown.
test "after a rebuild, nobody is refused until they're warned again and those days have passed" (
  limits: Limits,
  steps: [Step; 40],
) {
  history = history_of(steps)
  var plan = rebuilt(limits.policy(), history[..60])
  live = history[60..]
  outcomes = events.replay(edit plan, live)
  expect_promises_kept(live, outcomes)

  var warned = List<Visit>()
  for at, event in live {
    (:watch(attempt), :answered(answer)) = (event, outcomes[at]) else continue
    match answer {
      :allow(_) => {}
      :verify(_) => warned.push(attempt)
      :refuse(refused) => expect warned.any(
        shown => shown.member == attempt.member
          and (shown.device == attempt.device or refused.reason == :not_a_member)
      )
    }
  }
}

test "a saved household reads back the same" (limits: Limits, steps: [Step; 40]) {
  var plan = family(limits.policy())
  _ = events.replay(edit plan, history_of(steps))
  expect json.decode_saved<Household>(json.encode(plan)) == plan
}

// Saves the household as the release before promises did.
fn saved_the_old_way(plan: Household) -> Text {
  saved = json.encode(plan)
    .replace(`,"former_home":` + json.encode(plan.former_home), "")
    .replace(`,"first_date":"2027-01-01"`, "")
  (before, rest) = saved.cut_text(`"promises":`)
  (_, after) = (rest else panic("it has promises")).cut_text(`"verifications":`)
  before.replace(`"stet_version":2,`, "") + `"verifications":` + (after else panic("they're next"))
}

test "a household that was saved without promises loses nothing else" (
  limits: Limits,
  steps: [Step; 40],
) {
  var plan = family(limits.policy())
  _ = events.replay(edit plan, history_of(steps))
  saved = saved_the_old_way(plan)
  expect saved_the_old_way(json.decode_saved<Household>(saved)) == saved
}

// `==` ignores the order of a Map, which list_devices shows.
test "saving and reading back between events changes no outcome" (
  limits: Limits,
  steps: [Step; 40],
) {
  var kept = family(limits.policy()), restored = family(limits.policy())
  for event in history_of(steps) {
    restored = json.decode_saved<Household>(json.encode(restored))
    expect events.apply(edit restored, event) == events.apply(edit kept, event)
  }
}

test "a saved household that breaks its limits isn't read" {
  var plan = family()
  plan.request_second_home("kit", "oak")
  plan.issue_pass("ann", pass(0, 0))
  expect plan.watch(visit(0, "ann", "tv", "inn")) is :allow(_)
  expect plan.watch(visit(0, "kit", "tv", "inn")) is :verify(_)
  plan.record_verification(Verification { date: day(0), member: "kit", device: "tv" })

  (right, wrong) = each(
    (`"max_members":4`, `"max_members":1`),
    (`"owner":"ann"`, `"owner":"zed"`),
    (`"travel_days_per_year":30`, `"travel_days_per_year":0`),
    (`"role":"child"`, `"role":"adult"`),
    (`"member":"kit"`, `"member":"zed"`),
  )
  damaged = each(json.encode(plan), saved_the_old_way(plan)).replace(right, wrong)
  expect json.decode_saved<Household>(damaged) fails json.Error { .. }
}

test "a saved household that breaks its limit on verified days isn't read" {
  var plan = family(Policy { ..usual_policy, grace_days: 1, verified_days_per_year: 3 })
  for on_day in 0..3 {
    device = DeviceId("tv {on_day}")
    expect plan.watch(visit(on_day, "ann", device, "inn")) is :verify(_)
    plan.record_verification(Verification { date: day(on_day), member: "ann", device })
  }

  (right, wrong) = each(
    (`"verified_days_per_year":3`, `"verified_days_per_year":2`),
    (`"grace_days":1`, `"grace_days":3`),
    (`"2027-01-02","2027-01-03"`, `"2027-01-03"`),
    (`["ann",2027]`, `["kit",2027]`),
  )
  damaged = each(json.encode(plan), saved_the_old_way(plan)).replace(right, wrong)
  expect json.decode_saved<Household>(damaged) fails json.Error { .. }
}

test "a household that was saved without a latest date is still read" {
  saved = json.encode(family()).replace(`,"latest_date":"2027-01-01"`, "")
  expect json.decode_saved<Household>(saved).latest_date is none
}

test "a household that an earlier release saved is read, and its verification still counts" {
  saved = `{"policy":{"tie_days":30,"grace_days":7,"max_members":4,"invitation_days":14,`
    + `"travel_days_per_year":30,"max_pass_days":14,"days_between_moves":90},"owner":"ann",`
    + `"home":"elm","members":{"ann":{"role":"adult"}},"former_members":[],"invitations":{},`
    + `"ties":{},"passes":{},"travel_dates":[],`
    + `"warnings":[[{"person":"ann","device":"tv"},"2027-01-01"]],`
    + `"verifications":[{"date":"2027-01-01","member":"ann","device":"tv"}],`
    + `"latest_date":"2027-01-01"}`
  var plan = json.decode_saved<Household>(saved)
  expect plan.watch(visit(0, "ann", "tv", "inn")) is :allow(_)
  expect plan.watch(visit(1, "ann", "tv", "inn"))
    == :verify(Warned { reason: :away_from_home, remedy: :get_travel_pass, grace_days_left: 6 })
}

test "a device in a household that an earlier release saved can be released" {
  saved = `{"policy":{"tie_days":30,"grace_days":7,"max_members":4,"invitation_days":14,`
    + `"travel_days_per_year":30,"max_pass_days":14,"days_between_moves":90},"owner":"ann",`
    + `"home":"elm","home_seen_on":"2027-01-02","members":{"ann":{"role":"adult"}},`
    + `"former_members":[],"invitations":{},`
    + `"ties":{"tv":{"home":"elm","checked_in_on":"2027-01-02"}},"passes":{},"travel_dates":[],`
    + `"warnings":[[{"person":"ann","device":"tv"},"2027-01-01"]],`
    + `"verifications":[],"verified_dates":[],"latest_date":"2027-01-02"}`
  var plan = json.decode_saved<Household>(saved)
  expect plan.is_tied("tv", day(20)) and plan.places() is none
  plan.release_device("tv")
  expect plan.watch(visit(20, "ann", "tv", "inn")) is :verify(Warned { grace_days_left: 7, .. })
}

// This reads the saved text, so that it also covers a field that's added later. It skips a pass's
// dates, which say nothing of when the pass was issued.
fn event_dates_in(saved: Str) -> List<Date> {
  without_passes = saved.replace(`"from":"`, `"pass `).replace(`"through":"`, `"pass `)
  without_passes.split('"').filter_map(text => Date.parse(text))
}

test "a late warning is dated by the newest event that a saved household shows" (
  limits: Limits,
  steps: [Step; 40],
  has_latest_date: Bool,
) {
  var plan = family(limits.policy())
  for event in history_of(steps) {
    _ = events.apply(edit plan, event)
    var saved = json.encode(plan)
    if not has_latest_date {
      saved = saved.replace(`,"latest_date":` + json.encode(plan.latest_date), "")
    }

    late = visit(-100, "zed", "tv", "inn")
    var restored = json.decode_saved<Household>(saved)
    expect restored.watch(late) is :verify(_)
    expect restored.warned_on("zed", "tv") == (event_dates_in(saved) + [late.date]).max()
  }
}
