// Seniors invite everyone. A trainee who could make a second account could hand in anything from
// it, and read the reference list before logging the match in earnest.
pub const anyone_may_join = false
