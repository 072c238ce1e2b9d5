// The union's books are for its members, so nobody makes their own account. An officer invites
// them.
pub const anyone_may_join = false
