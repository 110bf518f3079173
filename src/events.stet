// A household's calls as data, for a service that queues or logs them.
import json { Json }
import time { Date }
import ./answers { Answer }
import ./household { Household, Visit }
import ./names { DeviceId }

pub type Event = watch(Visit) | check_in(Visit) | list_devices(OnDate)

pub Event is Json { tag = :member("event") }

pub data OnDate { date: Date }

pub type Outcome = answered(Answer) | checked_in(is_at_home: Bool) | devices(List<DeviceId>)

pub fn apply(edit plan: Household, event: Event) -> Outcome {
  match event {
    :watch(visit) => :answered(plan.watch(visit))
    :check_in(visit) => :checked_in(plan.check_in(visit))
    :list_devices(on) => :devices(plan.tied_devices(on.date))
  }
}
