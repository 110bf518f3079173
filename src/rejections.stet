// Why a change to a household wasn't made. A rejected change leaves the household as it was.

pub module

pub type Rejection =
  | already_a_member
  | household_full
  | has_newer_invitation
  | no_invitation
  | invitation_expired
  | not_a_member
  | owner_cannot_leave
  | pass_ends_before_it_starts
  | pass_too_long
  | not_a_child
  | already_a_home
  | not_requested
  | moved_too_recently
  | nothing_to_verify
  | grace_has_ended
  | no_verified_days
  | unknown_device
  | grace_too_long
