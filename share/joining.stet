// Whether people can create their own accounts. Anyone with an account can record a cleaning and so
// claim a share of a tip, which is why a supervisor has to invite each of them.
pub const anyone_may_join = false
