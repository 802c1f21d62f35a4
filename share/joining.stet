// Whether people can create their own accounts. Every account can see every poll, so a director
// has to invite each of them instead.
pub const anyone_may_join = false
