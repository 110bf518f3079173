// The library's main module: one household, and the rules for who may watch in it.
//
// It has no clock. Each call is judged by the date that it's given, and dates needn't come in
// order, so a late or misdated event can't cut anyone's grace period short.
import time { Date }
import ./answers { Allowed, Answer, Basis, Reason, Refused, Remedy, Warned }
import ./names { DeviceId, MemberId, Network }
import ./policy { Policy }

part household/ties, household/warnings, household/watching

pub type Household {
  pub readonly policy: Policy,
  pub readonly owner: MemberId,
  pub readonly home: Network,
  pub readonly ties: Map<DeviceId, Tie> = Map(),
  warnings: Map<Addressee, Date> = Map(),
}

pub fn Household.new(policy: Policy, owner: MemberId, home: Network) -> Household {
  Household { policy, owner, home }
}

pub fn Household.is_member(self, member: MemberId) -> Bool { member == @owner }

// Someone used a device on a network. That person needn't be in the household.
pub data Visit { date: Date, member: MemberId, device: DeviceId, network: Network }
