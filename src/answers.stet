// What the library says about an attempt to watch.

pub module

import json { Json }
import time { Date }

pub type Answer = allow(Allowed) | verify(Warned) | refuse(Refused)

pub Answer is Json { tag = :member("result") }

pub data Allowed {
  basis: Basis,
  travel_days_left: Int,

  // This is false if the viewer is at a home but has no place for the device. Otherwise it's none.
  tied: Bool? = none,
}

// This is the warning, so the service has to show it. On the last day of grace, 0 days are left.
pub data Warned {
  reason: Reason,
  remedy: Remedy,
  then: Remedy? = none,
  grace_days_left: Int,

  // If the policy has a limit, this is above 0 just when verifying would work.
  verified_days_left: Int? = none,
}

pub data Refused { reason: Reason, remedy: Remedy, then: Remedy? = none, warned_on: Date }

// Why watching is allowed.
pub type Basis = home | second_home | tied_device | travel_day | verified

// Why it isn't.
pub type Reason = not_a_member | away_from_home | no_travel_days

// The simplest way to restore access. An answer's `then` is a second step, for someone who has to
// join first and is also away from home, or who has to release a device first.
pub type Remedy =
  | accept_invitation
  | ask_for_invitation
  | get_own_plan  // The household is full.
  | get_second_home_approved
  | get_travel_pass
  | request_second_home
  | declare_move
  | check_in_at_home
  | release_device  // Any device in the member's own places will do.
