// Generated histories of a small family, checked against a model of the rules.
import json
import time { Date }
import ./answers { Allowed, Answer, Basis, Remedy }
import ./events { Event, Invite, IssuePass, MemberOnDate, Move, OneMember, SecondHome }
import ./fixtures { day, family, pass }
import ./household { Household, Pass, Role, Verification, Visit }
import ./names { DeviceId, MemberId, Network }
import ./policy { Policy }

// With so few names and such short periods, steps often meet each other and the limits.
type Who = ann | kit | ben
type Screen = phone | tv
type Place = elm | oak | inn
type Days = Int where 0 <= it <= 3

data Limits { tie: Days, grace: Days, travel: Days, moves: Days, has_spare_place: Bool }

type Action =
  | watch
  | watch_away
  | check_in
  | verify
  | invite(Role)
  | accept
  | remove
  | issue_pass(Days)
  | request
  | approve
  | drop
  | move

// The calendar goes forward by `wait`, and a late event is dated two days before that.
data Step {
  wait: Days,
  is_late: Bool,
  who: Who,
  screen: Screen,
  place: Place,
  actions: [Action; 3],
}

fn Limits.policy(self) -> Policy {
  Policy {
    tie_days: @tie,
    grace_days: @grace,
    max_members: if @has_spare_place { 3 } else { 2 },
    invitation_days: 3,
    travel_days_per_year: @travel,
    max_pass_days: 3,
    days_between_moves: @moves * 3,
  }
}

// The history begins just before a new year.
fn history_of(steps: [Step]) -> List<Event> {
  var history = List<Event>(), today = 355
  for step in steps {
    today += step.wait
    number = if step.is_late { today - 2 } else { today }
    date = day(number)
    member = MemberId(step.who.name)
    device = DeviceId(step.screen.name)
    network = Network(step.place.name)
    for action in step.actions {
      history.push(match action {
        :watch => :watch(Visit { date, member, device, network })
        :watch_away => :watch(Visit { date, member, device, network: "train" })
        :check_in => :check_in(Visit { date, member, device, network })
        :verify => :record_verification(Verification { date, member, device })
        :invite(role) => :invite(Invite { date, member, role })
        :accept => :accept_invitation(MemberOnDate { date, member })
        :remove => :remove_member(OneMember { member })
        :issue_pass(days) =>
          :issue_pass(IssuePass { member, from: date, through: day(number + days) })
        :request => :request_second_home(SecondHome { member, network })
        :approve => :approve_second_home(SecondHome { member, network })
        :drop => :drop_second_home(SecondHome { member, network })
        :move => :declare_move(Move { date, network })
      })
    }
  }

  history
}

// It's told which changes were accepted, and works out every answer by searching plain lists.
data Model {
  limits: Limits,
  home: Network = "elm",
  members: List<MemberId> = ["ann", "kit"],
  second_homes: List<SecondHome> = [],
  home_visits: List<Visit> = [],
  passes: List<IssuePass> = [],
  travel_days: List<(MemberId, Date)> = [],
  member_warnings: List<Visit> = [],
  outsider_warnings: List<Visit> = [],
  verifications: List<Verification> = [],
}

fn Model.note_change(edit self, event: Event) {
  match event {
    :accept_invitation(reply) => {
      @members.push(reply.member)
      @outsider_warnings.retain(warning => warning.member != reply.member)
    }
    :remove_member(leaver) => {
      @members.retain(member => member != leaver.member)
      @second_homes.retain(home => home.member != leaver.member)
    }
    :approve_second_home(approved) => {
      @second_homes.retain(home => home.member != approved.member)
      @second_homes.push(approved)
    }
    :drop_second_home(dropped) => @second_homes.retain(home => home != dropped)
    :issue_pass(issued) => @passes.push(issued)
    :declare_move(move) => @home = move.network
    :record_verification(passed) => @verifications.push(passed)
    :watch(_) | :check_in(_) | :list_devices(_) | :invite(_) | :request_second_home(_) => {}
  }
}

fn Model.check_in(edit self, visit: Visit) -> Bool {
  here = SecondHome { member: visit.member, network: visit.network }
  if not @members.has(visit.member) { return false }
  if visit.network != @home and not @second_homes.has(here) { return false }

  @home_visits.push(visit)
  @member_warnings.retain(
    warning => warning.device != visit.device
      or time.days_between(visit.date, warning.date) > @limits.tie
  )
  true
}

fn Model.days_left(self, visit: Visit) -> Int {
  @limits.travel - @travel_days.count(
    ((member, date)) => member == visit.member and date.year == visit.date.year
  )
}

fn Model.basis(edit self, visit: Visit) -> Basis? {
  if not @members.has(visit.member) { return none }
  if @check_in(visit) {
    return if visit.network == @home { :home } else { :second_home }
  }

  is_tied = @home_visits.any(
    seen => seen.device == visit.device and time.days_between(seen.date, visit.date) <= @limits.tie
  )
  if is_tied { return :tied_device }

  has_pass =
    @passes.any(held => held.member == visit.member and held.from <= visit.date <= held.through)
  if has_pass and @days_left(visit) > 0 { @travel_days.push_unique((visit.member, visit.date)) }
  if @travel_days.has((visit.member, visit.date)) { :travel_day } else { none }
}

fn Model.expect_answer(edit self, visit: Visit, answer: Answer) {
  admitted = @basis(visit)
  travel_days_left = @days_left(visit)
  if admitted is some(basis) {
    // A travel day settles the member's earlier warning about that device.
    if basis == :travel_day {
      @member_warnings.retain(
        given => given.member != visit.member
          or given.device != visit.device
          or given.date > visit.date
      )
    }

    expect answer == :allow(Allowed { basis, travel_days_left })
    return
  }

  is_member = @members.has(visit.member)
  edit warnings = if is_member { @member_warnings } else { @outsider_warnings }
  warning = warnings.first_where(
    given => given.member == visit.member and (given.device == visit.device or not is_member)
  ) else {
    warnings.push(visit)
    expect answer is :verify(warned) and warned.grace_days_left == @limits.grace
    return
  }

  elapsed = time.days_between(warning.date, visit.date)
  verification = Verification { date: visit.date, member: visit.member, device: visit.device }
  if elapsed > @limits.grace {
    expect answer is :refuse(refused) and refused.warned_on == warning.date
  } else if @verifications.has(verification) {
    expect answer == :allow(Allowed { basis: :verified, travel_days_left })
  } else {
    expect answer is :verify(warned) and warned.grace_days_left == @limits.grace - elapsed
  }
}

test "every answer matches the model's" (limits: Limits, steps: [Step; 40]) {
  var plan = family(limits.policy()), model = Model { limits }
  for event in history_of(steps) {
    match (event, events.apply(edit plan, event)) {
      (:watch(visit), :answered(answer)) => model.expect_answer(visit, answer)
      (:check_in(visit), outcome) => expect outcome == :checked_in(model.check_in(visit))
      (_, :done) => model.note_change(event)
      (_, outcome) => expect outcome is :rejected(_)
    }
  }
}

// Does what a remedy says, which fails if the household rejects it.
fn follow(edit plan: Household, remedy: Remedy, visit: Visit) {
  Visit { date, member, network, .. } = visit
  match remedy {
    :accept_invitation => plan.accept_invitation(member, date)
    :ask_for_invitation => {
      plan.invite(member, :adult, date)
      plan.accept_invitation(member, date)
    }
    :get_own_plan => {
      expect plan.invite(member, :adult, date) fails :household_full
      plan = Household(plan.policy, member, network)
    }
    :get_second_home_approved => plan.approve_second_home(member, network)
    :get_travel_pass => plan.issue_pass(member, Pass { from: date, through: date })
    :request_second_home => {
      plan.request_second_home(member, network)
      plan.approve_second_home(member, network)
    }
    :declare_move => plan.declare_move(network, date)
    :check_in_at_home => expect plan.check_in(Visit { ..visit, network: plan.home })
  }
}

test "every remedy restores access, and a member can verify when asked" (
  limits: Limits,
  steps: [Step; 40],
) {
  var plan = family(limits.policy())
  for event in history_of(steps) {
    (:watch(visit), :answered(answer)) = (event, events.apply(edit plan, event)) else continue
    (remedy, then) = match answer {
      :allow(_) => continue
      :verify(warned) => (warned.remedy, warned.then)
      :refuse(refused) => (refused.remedy, refused.then)
    }

    var remedied = copy plan
    follow(edit remedied, remedy, visit)
    if then is some(next) { follow(edit remedied, next, visit) }
    expect remedied.watch(visit) is :allow(allowed) and allowed.basis != :verified

    if answer is :verify(_) and plan.has_ever_joined(visit.member) {
      var verified = copy plan
      Visit { date, member, device, .. } = visit
      verified.record_verification(Verification { date, member, device })
      expect verified.watch(visit) is :allow(_)
    }
  }
}

test "a saved household reads back the same" (limits: Limits, steps: [Step; 40]) {
  var plan = family(limits.policy())
  _ = events.replay(edit plan, history_of(steps))
  expect json.decode_saved<Household>(json.encode(plan)) == plan
}

test "a saved household that breaks its limits isn't read" {
  damaged = json.encode(family()).replace(`"max_members":4`, `"max_members":1`)
  expect json.decode_saved<Household>(damaged) fails json.Error { .. }
}
