// Whether people can create their own accounts. If not, the kiln master invites each of them.
pub const anyone_may_join = true
