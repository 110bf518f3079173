// A slow, plain version of the rules in README.md and NOTES.md. It works out each event's whole
// outcome by searching lists, and is told nothing of what the household did. It shares only types
// with the library, so that one slip can't change both.
import time { Date }
import ./answers { Allowed, Answer, Basis, Reason, Refused, Remedy, Warned }
import ./events {
  Event, Everyone, GracePeriod, Invite, IssuePass, MemberOnDate, Move, OnDate, OneDevice, OneMember,
  Outcome, SecondHome,
}
import ./fixtures { day }
import ./household { Place, Verification, Visit }
import ./names { DeviceId, MemberId, Network }
import ./policy { Policy }
import ./rejections { Rejection }

// It starts as fixtures.family does.
pub data Model {
  policy: Policy,
  home: Network = "elm",
  members: List<MemberId> = ["ann", "kit"],
  children: List<MemberId> = ["kit"],
  ever_joined: List<MemberId> = ["ann", "kit"],
  invitations: List<Invite> = [],
  requests: List<SecondHome> = [],
  second_homes: List<SecondHome> = [],
  moves: List<(Date, Network)> = [],  // Each with the home that it left.
  main_home_dates: List<Date> = [],  // The last move, and each check-in there since.
  home_visits: List<Visit> = [],  // Those that tied a device which hasn't been released since.
  places: List<(MemberId, DeviceId)> = [],  // In the order that they were taken.
  passes: List<IssuePass> = [],
  travel_days: List<(MemberId, Date)> = [],
  member_warnings: List<Visit> = [],
  outsider_warnings: List<Visit> = [],
  promises: List<(Visit, Int)> = [],  // Each `verify` answer, with the number of its last day.
  verifications: List<Verification> = [],
  dates: List<Date> = [day(0)],  // Of each watch, check-in and accepted change.
}

fn not_after(today: Date?, date: Date) -> Date {
  if today is some(now) and not is_within(0, now, date) { now } else { date }
}

// Returns the event as it counts, with no `today`.
pub fn as_counted(event: Event) -> Event {
  match event {
    :watch(Visit { date, member, device, network, today }) =>
      :watch(Visit { date: today else date, member, device, network })
    :check_in(Visit { date, member, device, network, today }) =>
      :check_in(Visit { date: not_after(today, date), member, device, network })
    :record_verification(Verification { date, member, device, today }) =>
      :record_verification(Verification { date: today else date, member, device })
    :invite(Invite { date, member, role, today }) =>
      :invite(Invite { date: not_after(today, date), member, role })
    :accept_invitation(MemberOnDate { date, member, today }) =>
      :accept_invitation(MemberOnDate { date: not_after(today, date), member })
    :declare_move(Move { date, network, today }) =>
      :declare_move(Move { date: not_after(today, date), network })
    :list_devices(on) => :list_devices(OnDate { ..on, today: none })
    :release_device(released) => :release_device(OneDevice { ..released, today: none })
    :remove_member(leaver) => :remove_member(OneMember { ..leaver, today: none })
    :issue_pass(pass) => :issue_pass(IssuePass { ..pass, today: none })
    :request_second_home(home) => :request_second_home(SecondHome { ..home, today: none })
    :approve_second_home(home) => :approve_second_home(SecondHome { ..home, today: none })
    :drop_second_home(home) => :drop_second_home(SecondHome { ..home, today: none })
    :set_grace_days(period) => :set_grace_days(GracePeriod { ..period, today: none })
    :reset_warnings(_) => :reset_warnings(Everyone {})
  }
}

pub fn Model.apply(edit self, event: Event) -> Outcome {
  match as_counted(event) {
    :watch(visit) => return :answered(@watch(visit))
    :check_in(visit) => return @check_in(visit)
    :list_devices(on) => return :devices(@tied_devices(on.date), @listed_places())
    :release_device(released) => @release(released.device)
    :invite(invite) => @invite(invite)
    :accept_invitation(reply) => @accept(reply)
    :remove_member(leaver) => @remove(leaver.member)
    :issue_pass(pass) => @issue(pass)
    :request_second_home(home) => @request(home)
    :approve_second_home(home) => @approve(home)
    :drop_second_home(home) => @drop(home)
    :declare_move(move) => @move(move)
    :record_verification(passed) => @verify(passed)
    :set_grace_days(period) => @set_grace(period.grace_days)
    :reset_warnings(_) => {
      @member_warnings = []
      @outsider_warnings = []
    }
  } catch rejection {
    return :rejected(rejection)
  }

  :done
}

fn is_within(days: Int, since: Date, date: Date) -> Bool {
  date.day_number() <= since.day_number() + days
}

fn Model.is_full(self) -> Bool { @members.size == @policy.max_members }

fn Model.invite(edit self, invite: Invite) {
  if @members.has(invite.member) { fail Rejection.already_a_member }
  if @is_full() { fail Rejection.household_full }
  if @invitations.any(
    sent => sent.member == invite.member and not is_within(0, invite.date, sent.date)
  ) {
    fail Rejection.has_newer_invitation
  }

  @invitations.retain(sent => sent.member != invite.member)
  @invitations.push(invite)
  @dates.push(invite.date)
}

fn Model.is_invited(self, person: MemberId, date: Date) -> Bool {
  @invitations.any(
    sent => sent.member == person and is_within(@policy.invitation_days, sent.date, date)
  )
}

fn Model.accept(edit self, reply: MemberOnDate) {
  if @members.has(reply.member) { fail Rejection.already_a_member }
  if @is_full() { fail Rejection.household_full }
  invite =
    @invitations.first_where(sent => sent.member == reply.member) else fail Rejection.no_invitation
  if not @is_invited(reply.member, reply.date) { fail Rejection.invitation_expired }

  if invite.role == :child { @children.push(reply.member) }
  @members.push(reply.member)
  @ever_joined.push(reply.member)
  @dates.push(reply.date)
  @invitations.retain(sent => sent.member != reply.member)
  @outsider_warnings.retain(warning => warning.member != reply.member)
}

fn Model.remove(edit self, person: MemberId) {
  if person == "ann" { fail Rejection.owner_cannot_leave }
  if not @members.has(person) and not @invitations.any(sent => sent.member == person) {
    fail Rejection.not_a_member
  }

  for device in @devices_of(person) { @forget(device) }
  @members.retain(member => member != person)
  @member_warnings.retain(warning => warning.member != person)
  @children.retain(child => child != person)
  @invitations.retain(sent => sent.member != person)
  @requests.retain(home => home.member != person)
  @second_homes.retain(home => home.member != person)
}

fn Model.issue(edit self, pass: IssuePass) {
  if not @members.has(pass.member) { fail Rejection.not_a_member }
  if pass.through < pass.from { fail Rejection.pass_ends_before_it_starts }
  if pass.from.through(pass.through).size > @policy.max_pass_days { fail Rejection.pass_too_long }

  @passes.push(pass)
}

fn Model.request(edit self, home: SecondHome) {
  if not @members.has(home.member) { fail Rejection.not_a_member }
  if not @children.has(home.member) { fail Rejection.not_a_child }
  if home.network == @home or @second_homes.has(home) { fail Rejection.already_a_home }

  @requests.retain(other => other.member != home.member)
  @requests.push(home)
}

fn Model.approve(edit self, home: SecondHome) {
  if not @members.has(home.member) { fail Rejection.not_a_member }
  if not @requests.has(home) { fail Rejection.not_requested }
  if home.network == @home { fail Rejection.already_a_home }

  @requests.retain(other => other != home)
  @second_homes.retain(other => other.member != home.member)
  @second_homes.push(home)
}

fn Model.drop(edit self, home: SecondHome) {
  if not @members.has(home.member) { fail Rejection.not_a_member }
  if not @requests.has(home) and not @second_homes.has(home) { fail Rejection.not_requested }

  @requests.retain(other => other != home)
  @second_homes.retain(other => other != home)
}

fn Model.count_recent_moves(self, date: Date) -> Int {
  @moves.count(((moved, _)) => is_within(@policy.days_between_moves - 1, moved, date))
}

fn Model.has_moved_lately(self, date: Date) -> Bool { @count_recent_moves(date) > 0 }

// A last move that came within the wait of another was itself a move back.
fn Model.is_move_back(self, network: Network, date: Date) -> Bool {
  (moved, left) = @moves.last() else return false
  @has_moved_lately(date) and network == left and date >= moved and @count_recent_moves(moved) == 1
}

fn Model.move(edit self, move: Move) {
  if move.network == @home { fail Rejection.already_a_home }
  if @has_moved_lately(move.date) and not @is_move_back(move.network, move.date) {
    fail Rejection.moved_too_recently
  }

  @moves.push((move.date, @home))
  @home = move.network
  @dates.push(move.date)
  @main_home_dates = [move.date]
}

fn Model.warned_on(self, person: MemberId, device: DeviceId) -> Date? {
  if @members.has(person) {
    @member_warnings.first_where(given => given.member == person and given.device == device)?.date
  } else {
    @outsider_warnings.first_where(given => given.member == person)?.date
  }
}

fn Model.set_grace(edit self, days: Size) {
  if @policy.verified_days_per_year is some(limit) and not (days < limit) {
    fail Rejection.grace_too_long
  }

  @policy = Policy { ..@policy, grace_days: days }
}

// The number of the last day of grace: the present period's, or any later one that was told of or
// verified for.
fn Model.last_day(self, person: MemberId, device: DeviceId, warned_on: Date) -> Int {
  var last = warned_on.day_number() + @policy.grace_days
  for (told, through) in @promises {
    if told.member == person and told.device == device { last = max(last, through) }
  }

  for passed in @verifications {
    if passed.member == person and passed.device == device {
      last = max(last, passed.date.day_number())
    }
  }

  last
}

fn Model.verified_days_left(self, person: MemberId, date: Date) -> Int? {
  limit = try @policy.verified_days_per_year
  if not @ever_joined.has(person) { return 0 }

  others = @verifications.filter(
    passed => passed.member == person and passed.date.year == date.year and passed.date != date
  )
  limit - Set.of(others.map(passed => passed.date)).size
}

fn Model.verify(edit self, passed: Verification) {
  if not @ever_joined.has(passed.member) { fail Rejection.not_a_member }
  warned_on = @warned_on(passed.member, passed.device) else fail Rejection.nothing_to_verify
  if passed.date.day_number() > @last_day(passed.member, passed.device, warned_on) {
    fail Rejection.grace_has_ended
  }

  if @verified_days_left(passed.member, passed.date) is some(left) and left < 1 {
    fail Rejection.no_verified_days
  }

  @verifications.push(passed)
  @dates.push(passed.date)
}

fn Model.check_in(edit self, visit: Visit) -> Outcome {
  @dates.push(visit.date)
  here = SecondHome { member: visit.member, network: visit.network }
  if not @members.has(visit.member) { return :checked_in(false) }
  if visit.network != @home and not @second_homes.has(here) { return :checked_in(false) }

  if visit.network == @home { @main_home_dates.push(visit.date) }
  @member_warnings.retain(
    given => given.device != visit.device or not is_within(@policy.tie_days, visit.date, given.date)
  )
  if not @find_place(visit) { return :checked_in_untied }

  @home_visits.push(visit)
  :checked_in(true)
}

fn Model.devices_of(self, person: MemberId) -> List<DeviceId> {
  @places.filter(place => place.0 == person).map(place => place.1)
}

fn Model.checked_in_on(self, device: DeviceId) -> Date {
  dates = @home_visits.filter(visit => visit.device == device).map(visit => visit.date)
  dates.max() else panic("a device takes its place in a visit")
}

// README.md's table of places. Returns false if the device stays untied.
fn Model.find_place(edit self, visit: Visit) -> Bool {
  limit = @policy.devices_per_member else return true
  if @places.any(place => place.1 == visit.device) { return true }

  held = @devices_of(visit.member)
  if held.size == limit {
    tied = @tied_devices(visit.date)
    oldest_first = held.sorted_by(device => @checked_in_on(device))
    @forget(oldest_first.first_where(device => not tied.has(device)) else return false)
  }

  @places.push((visit.member, visit.device))
  true
}

fn Model.listed_places(self) -> List<Place>? {
  if @policy.devices_per_member is none { return none }

  @places.map(((member, device)) => Place { device, member, checked_in_on: @checked_in_on(device) })
}

fn Model.would_stay_untied(self, visit: Visit) -> Bool {
  var trial = copy self
  trial.check_in(Visit { ..visit, network: @home }) == :checked_in_untied
}

fn Model.release(edit self, device: DeviceId) {
  if not @home_visits.any(visit => visit.device == device) { fail Rejection.unknown_device }

  @forget(device)
}

fn Model.forget(edit self, device: DeviceId) {
  @home_visits.retain(visit => visit.device != device)
  @places.retain(place => place.1 != device)
}

fn Model.tied_devices(self, date: Date) -> List<DeviceId> {
  var devices = List<DeviceId>()
  for visit in @home_visits { devices.push_unique(visit.device) }
  devices.filter(
    device => @home_visits.any(
      visit => visit.device == device and is_within(@policy.tie_days, visit.date, date)
    )
  )
}

fn Model.has_pass(self, visit: Visit) -> Bool {
  @passes.any(held => held.member == visit.member and held.from <= visit.date <= held.through)
}

fn Model.days_left(self, visit: Visit) -> Int {
  @policy.travel_days_per_year - @travel_days.count(
    ((member, date)) => member == visit.member and date.year == visit.date.year
  )
}

// The first three lines of README.md's table, for someone who is a member or is about to be.
fn Model.basis(self, visit: Visit) -> Basis? {
  if visit.network == @home { return :home }
  if @second_homes.has(SecondHome { member: visit.member, network: visit.network }) {
    return :second_home
  }

  if @tied_devices(visit.date).has(visit.device) { return :tied_device }
  if @travel_days.has((visit.member, visit.date)) { return :travel_day }
  if @has_pass(visit) and @days_left(visit) > 0 { :travel_day } else { none }
}

// NOTES.md's lists of remedies, each with whether it applies.
fn Model.remedy(self, visit: Visit) -> Remedy {
  Visit { date, member, network, .. } = visit
  is_child = @children.has(member)
  has_one_home = @second_homes.all(home => home.member != member or home.network == @home)
  is_waiting = @requests.any(home => home.member == member and home.network != @home)
  since = if @main_home_dates.is_empty() { @dates[..1] } else { @main_home_dates[..] }
  is_home_unused = not since.any(used => is_within(@policy.tie_days, used, date))

  choices: List<(Remedy, Bool)> = if @members.has(member) {
    [
      (:get_second_home_approved, @requests.has(SecondHome { member, network })),
      (:get_travel_pass, @days_left(visit) > 0),
      (:request_second_home, is_child and has_one_home and not is_waiting),
      (:declare_move, not is_child and @is_move_back(network, date)),
      (:declare_move, not is_child and is_home_unused and not @has_moved_lately(date)),
      (:release_device, @would_stay_untied(visit)),
      (:check_in_at_home, true),
    ]
  } else {
    [
      (:get_own_plan, @is_full()),
      (:accept_invitation, @is_invited(member, date)),
      (:ask_for_invitation, true),
    ]
  }

  choices.first_where(choice => choice.1)?.0 else panic("each list's last remedy always applies")
}

fn Model.second_step(self, visit: Visit) -> Remedy? {
  if @remedy(visit) == :release_device { return :check_in_at_home }
  if @members.has(visit.member) or @is_full() or @basis(visit) is not none { return none }

  if @is_invited(visit.member, visit.date) {
    var joined = copy self
    joined.accept(MemberOnDate { date: visit.date, member: visit.member }) catch _ {
      panic("they're invited, and there's a place")
    }

    return joined.remedy(visit)
  }

  if @days_left(visit) > 0 { :get_travel_pass } else { :check_in_at_home }
}

fn Model.reason(self, visit: Visit) -> Reason {
  if not @members.has(visit.member) { return :not_a_member }

  if @has_pass(visit) and @days_left(visit) == 0 { :no_travel_days } else { :away_from_home }
}

fn Model.watch(edit self, visit: Visit) -> Answer {
  Visit { date, member, device, .. } = visit
  tied: Bool? = if @check_in(visit) == :checked_in_untied { false } else { none }
  if @members.has(member) and @basis(visit) is some(basis) {
    if basis == :travel_day {
      @travel_days.push_unique((member, date))
      @member_warnings.retain(
        given => given.member != member or given.device != device or given.date > date
      )
    }

    return :allow(Allowed { basis, travel_days_left: @days_left(visit), tied })
  }

  reason = @reason(visit)
  remedy = @remedy(visit)
  then = @second_step(visit)
  verified_days_left = @verified_days_left(member, date)
  is_new = @warned_on(member, device) is none
  if is_new {
    edit warnings = if @members.has(member) { @member_warnings } else { @outsider_warnings }
    warnings.push(Visit { ..visit, date: @dates.max() else panic("this visit is among them") })
  }

  warned_on = @warned_on(member, device) else panic("they've been warned by now")
  last_day = @last_day(member, device, warned_on)
  grace_days_left = last_day - max(date, warned_on).day_number()
  if grace_days_left < 0 {
    :refuse(Refused { reason, remedy, then, warned_on })
  } else if not is_new and @verifications.has(Verification { date, member, device }) {
    :allow(Allowed { basis: :verified, travel_days_left: @days_left(visit) })
  } else {
    @promises.push((visit, last_day))
    :verify(Warned { reason, remedy, then, grace_days_left, verified_days_left })
  }
}
