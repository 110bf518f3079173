// The service's own labels. They're opaque here, and match only if they're spelled exactly alike.

pub module

pub type MemberId = distinct Text where not it.is_empty(), "can't be empty"
pub type DeviceId = distinct Text where not it.is_empty(), "can't be empty"

// A home is known by its network, so the service gives all of one home's routers the same label.
pub type Network = distinct Text where not it.is_empty(), "can't be empty"
