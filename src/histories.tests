// Generated histories of a small family, checked against a model and against the rules themselves.
import random
import time { Date }
import ./answers { Basis, Reason, Refused, Remedy, Warned }
import ./events { Event, Everyone, Invite, MemberOnDate, Move, Outcome }
import ./fixtures { family, remedy_in, visit }
import ./generator { GraceDays, Limits, Step, history_of, random_step }
import ./household { Household, Role, Verification, Visit }
import ./model { Model, as_counted }
import ./names { DeviceId, MemberId, Network }
import ./policy { Policy }
import ./proved { Choices }
import ./rejections { Rejection }

// Nobody is refused within the days of grace that they were told were left.
fn expect_promises_kept(history: [Event], outcomes: [Outcome]) {
  var promises = List<(Visit, Int)>()
  for at, event in history {
    (:watch(visit), :answered(answer)) = (as_counted(event), outcomes[at]) else continue
    match answer {
      :allow(_) => {}
      :verify(warned) => promises.push((visit, warned.grace_days_left))
      :refuse(_) => for (told, days_left) in promises {
        if told.member == visit.member and told.device == visit.device {
          expect time.days_between(told.date, visit.date) > days_left
        }
      }
    }
  }
}

// Nobody has verifications accepted on more dates in a year than the policy allows.
fn expect_verifying_limited(policy: Policy, history: [Event], outcomes: [Outcome]) {
  limit = policy.verified_days_per_year else return
  var accepted = Set<(MemberId, Date)>()
  for at, event in history {
    (:record_verification(passed), :done) = (as_counted(event), outcomes[at]) else continue
    accepted.add((passed.member, passed.date))
    expect accepted.count(
      ((member, date)) => member == passed.member and date.year == passed.date.year
    ) <= limit
  }
}

fn compare_with_model(limits: Limits, steps: [Step]) -> List<Outcome> {
  var plan = family(limits.policy()), model = Model { policy: limits.policy() }
  history = history_of(steps)
  outcomes = events.replay(edit plan, history)
  expect_promises_kept(history, outcomes)
  expect_verifying_limited(limits.policy(), history, outcomes)
  for at, event in history { expect outcomes[at] == model.apply(event) }

  outcomes
}

test "every outcome matches the model's" (limits: Limits, steps: [Step; 40]) {
  _ = compare_with_model(limits, steps)
}

// The family above dates from long before its history. Here the first event is drawn too, and with
// no travel days, each answer shows whether the main home counts as unused.
test "a new household's first outcomes match the model's" (limits: Limits, steps: [Step; 8]) {
  policy = Policy { ..limits.policy(), travel_days_per_year: 0 }
  var plan = Household(policy, "ann", "elm")
  var model = Model { policy, members: ["ann"], children: [], ever_joined: ["ann"], dates: [] }
  for event in history_of(steps) {
    expect events.apply(edit plan, event) == model.apply(event)
    for on_day in 345..375 {
      var trial = copy plan, trial_model = copy model
      attempt = Event.watch(visit(on_day, "ann", "laptop", "train"))
      expect events.apply(edit trial, attempt) == trial_model.apply(attempt)
    }
  }
}

// Other histories seldom verify on a day that only a longer period gave, and then shorten it.
test "verifying between changes of grace period matches the model" (
  limits: Limits,
  steps: [Step; 12],
  periods: [(GraceDays, GraceDays); 12],
) {
  var mixed = List<Step>()
  for at, step in steps {
    (first, second) = periods[at]
    mixed.push(Step { ..step, actions: [:set_grace(first), :verify, :set_grace(second)] })
    mixed.push(Step { ..step, wait: 0, actions: [:watch_away, :watch, step.actions[0]] })
  }

  _ = compare_with_model(limits, mixed)
}

// A comparison says nothing about an outcome that never comes up, so these histories are fixed.
test "long histories match the model, and reach every basis, reason, remedy and rejection" {
  var rng = random.new(1), outcomes = List<Outcome>()
  for _ in 0..200 {
    limits = Limits {
      tie: rng.below(4),
      grace: rng.below(4),
      travel: rng.below(4),
      moves: rng.below(4),
      has_spare_place: rng.below(2) == 0,
      spare_verified: if rng.below(3) == 0 { none } else { rng.below(2) },
      places: if rng.below(3) == 0 { none } else { 1 + rng.below(2) },
    }

    var steps = List<Step>()
    for _ in 0..150 { steps.push(random_step(edit rng)) }
    outcomes.append(compare_with_model(limits, steps))
  }

  for basis in Basis.all {
    expect outcomes.any(seen => seen is :answered(:allow(allowed)) and allowed.basis == basis)
  }

  for reason in Reason.all {
    expect outcomes.any(seen => seen is :answered(:refuse(refused)) and refused.reason == reason)
  }

  for remedy in Remedy.all {
    expect outcomes.any(seen => seen is :answered(:refuse(refused)) and refused.remedy == remedy)
  }

  for step in [Remedy.get_travel_pass, :check_in_at_home] {
    expect outcomes.any(seen => seen is :answered(:refuse(refused)) and refused.then == step)
  }

  expect outcomes.has(:checked_in_untied)
  expect outcomes.any(seen => seen is :answered(:allow(allowed)) and allowed.tied == false)
  for rejection in Rejection.all { expect outcomes.has(:rejected(rejection)) }
}

test "every remedy restores access, and a member can verify when asked" (
  limits: Limits,
  steps: [Step; 40],
) {
  var plan = family(limits.policy())
  for event in history_of(steps) {
    if event is :watch(visit) {
      for role in Role.all {
        for place in 0..2 {
          expect proved.remedy_restores_access(plan, visit, Choices { role, place })
        }
      }

      expect proved.verifying_restores_access(plan, visit)
    }

    outcome = events.apply(edit plan, event)
    if event is :watch(visit)
        and outcome is :answered(answer)
        and remedy_in(answer) == :get_own_plan {
      expect plan.invite(visit.member, :adult, visit.date) fails :household_full
    }
  }
}

test "the second step is the remedy that's named once the invitation is accepted" (
  limits: Limits,
  steps: [Step; 40],
  role: Role,
) {
  var plan = family(limits.policy())
  for event in history_of(steps) {
    if as_counted(event) is :watch(attempt) {
      var trial = copy plan
      _ = events.apply(edit trial, :invite(Invite {
        date: attempt.date,
        member: attempt.member,
        role,
      }))

      if trial.watch(attempt) is :verify(Warned { remedy: :accept_invitation, then, .. })
          | :refuse(Refused { remedy: :accept_invitation, then, .. }) {
        trial.accept_invitation(attempt.member, attempt.date)
        expect then == remedy_in(trial.watch(attempt))
      }
    }

    _ = events.apply(edit plan, event)
  }
}

// Gives an event the service's date, as if it came on time from a device whose clock is out by
// `error` days. Only a watch or a verification has a slow clock, since any other event would then
// look late.
fn misdated(event: Event, error: Int) -> Event {
  match event {
    :watch(visit) => :watch(Visit { ..visit, date: off(visit.date, error), today: visit.date })
    :check_in(visit) =>
      :check_in(Visit { ..visit, date: off(visit.date, error.abs()), today: visit.date })
    :invite(sent) => :invite(Invite { ..sent, date: off(sent.date, error.abs()), today: sent.date })
    :accept_invitation(reply) => :accept_invitation(MemberOnDate {
      ..reply,
      date: off(reply.date, error.abs()),
      today: reply.date,
    })
    :declare_move(move) =>
      :declare_move(Move { ..move, date: off(move.date, error.abs()), today: move.date })
    :record_verification(passed) => :record_verification(Verification {
      ..passed,
      date: off(passed.date, error),
      today: passed.date,
    })
    else => event
  }
}

fn off(date: Date, days: Int) -> Date { date.plus_days(days) else panic("it's in the calendar") }

test "given today's date, wrong clocks change no outcome and leave no trace" (
  limits: Limits,
  steps: [Step; 40],
  errors: [i16; 7],
) {
  var right = family(limits.policy()), wrong = family(limits.policy())
  for at, event in history_of(steps) {
    true_event = as_counted(event)
    expect events.apply(edit wrong, misdated(true_event, errors[at % errors.size]))
      == events.apply(edit right, true_event)
    expect wrong == right
  }
}

// Rebuilds a household from an altered log, as README.md says to.
fn rebuilt(policy: Policy, log: [Event]) -> Household {
  var plan = family(policy)
  _ = events.replay(edit plan, log)
  expect events.apply(edit plan, :reset_warnings(Everyone {})) == :done
  plan
}

// The policy and the log may have been altered in any way, so no replayed answer counts as shown.
test "after a rebuild, nobody is refused until they're warned again and those days have passed" (
  limits: Limits,
  steps: [Step; 40],
) {
  history = history_of(steps)
  var plan = rebuilt(limits.policy(), history[..60])
  live = history[60..]
  outcomes = events.replay(edit plan, live)
  expect_promises_kept(live, outcomes)

  var warned = List<Visit>()
  for at, event in live {
    (:watch(attempt), :answered(answer)) = (event, outcomes[at]) else continue
    match answer {
      :allow(_) => {}
      :verify(_) => warned.push(attempt)
      :refuse(refused) => expect warned.any(
        shown => shown.member == attempt.member
          and (shown.device == attempt.device or refused.reason == :not_a_member)
      )
    }
  }
}
