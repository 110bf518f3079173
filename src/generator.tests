// The policies and steps that tests generate, and the history of events that those steps stand for.
import random
import ./events {
  Event, Everyone, GracePeriod, Invite, IssuePass, MemberOnDate, Move, OnDate, OneDevice, OneMember,
  SecondHome,
}
import ./fixtures { day }
import ./household { Role, Verification, Visit }
import ./names { DeviceId, MemberId, Network }
import ./policy { Policy }

// With so few names and such short periods, steps often meet each other and the limits.
pub type Who = ann | kit | ben
pub type Screen = phone | tv | tablet
pub type Site = elm | oak | inn
pub type Days = Int where 0 <= it <= 3
pub type GraceDays = Int where 0 <= it <= 6
pub type Places = Int where 1 <= it <= 2
pub type PassDays = Int where 0 <= it <= 4  // A pass for 0 days ends before it starts.

pub data Limits {
  tie: Days,
  grace: Days,
  travel: Days,
  moves: Days,
  has_spare_place: Bool,
  spare_verified: Days?,  // The verified days beyond one grace period, if there's a limit.
  places: Places?,
}

pub type Action =
  | watch
  | watch_away
  | check_in
  | list
  | release
  | verify
  | invite(Role)
  | accept
  | remove
  | issue_pass(PassDays)
  | request
  | approve
  | drop
  | move
  | set_grace(GraceDays)
  | reset

// How far a step's date is from the calendar's.
pub table Timing | offset: Int {
  on_time        | 0
  day_late       | -1
  late           | -2
  very_late      | -9
  ahead          | 5
}

// The calendar goes forward by `wait`.
pub data Step {
  wait: Days,
  timing: Timing,
  service: Timing?,  // How far its `today` is from the calendar's, if it has one.
  who: Who,
  screen: Screen,
  site: Site,
  actions: [Action; 3],
}

pub fn Limits.policy(self) -> Policy {
  Policy {
    tie_days: @tie,
    grace_days: @grace,
    max_members: if @has_spare_place { 3 } else { 2 },
    invitation_days: 3,
    travel_days_per_year: @travel,
    max_pass_days: 3,
    days_between_moves: @moves * 3,
    verified_days_per_year: @spare_verified.map(spare => @grace + 1 + spare),
    devices_per_member: @places,
  }
}

// The history begins just before a new year.
pub fn history_of(steps: [Step]) -> List<Event> {
  var history = List<Event>(), calendar = 355
  for step in steps {
    calendar += step.wait
    number = calendar + step.timing.offset
    date = day(number)
    today = step.service.map(timing => day(calendar + timing.offset))
    member = MemberId(step.who.name)
    device = DeviceId(step.screen.name)
    network = Network(step.site.name)
    for action in step.actions {
      history.push(match action {
        :watch => :watch(Visit { date, member, device, network, today })
        :watch_away => :watch(Visit { date, member, device, network: "train", today })
        :check_in => :check_in(Visit { date, member, device, network, today })
        :list => :list_devices(OnDate { date, today })
        :release => :release_device(OneDevice { device, today })
        :verify => :record_verification(Verification { date, member, device, today })
        :invite(role) => :invite(Invite { date, member, role, today })
        :accept => :accept_invitation(MemberOnDate { date, member, today })
        :remove => :remove_member(OneMember { member, today })
        :issue_pass(days) =>
          :issue_pass(IssuePass { member, from: date, through: day(number + days - 1), today })
        :request => :request_second_home(SecondHome { member, network, today })
        :approve => :approve_second_home(SecondHome { member, network, today })
        :drop => :drop_second_home(SecondHome { member, network, today })
        :move => :declare_move(Move { date, network, today })
        :set_grace(grace_days) => :set_grace_days(GracePeriod { grace_days, today })
        :reset => :reset_warnings(Everyone { today })
      })
    }
  }

  history
}

fn pick<T: Copy>(edit rng: random.Rng, choices: [T]) -> T { choices[rng.below(choices.size)] }

// Most steps are on time, and most actions are watches.
pub fn random_step(edit rng: random.Rng) -> Step {
  changes: List<Action> = [
    :check_in,
    :list,
    :release,
    :verify,
    :invite(pick(edit rng, Role.all)),
    :accept,
    :remove,
    :issue_pass(rng.below(5)),
    :request,
    :approve,
    :drop,
    :move,
    :set_grace(rng.below(7)),
    :reset,
  ]
  actions = changes + List.filled(6, Action.watch) + List.filled(3, Action.watch_away)
  services: List<Timing?> = [none, :on_time]
  Step {
    wait: pick(edit rng, [0, 0, 0, 1, 1, 3]),
    timing: if rng.below(4) == 0 { pick(edit rng, Timing.all) } else { :on_time },
    service: if rng.below(8) == 0 { pick(edit rng, Timing.all) } else { pick(edit rng, services) },
    who: pick(edit rng, Who.all),
    screen: pick(edit rng, Screen.all),
    site: pick(edit rng, Site.all),
    actions: [pick(edit rng, actions), pick(edit rng, actions), pick(edit rng, actions)],
  }
}
