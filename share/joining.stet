// Whether people can create their own accounts. Every account sees the board, so here they are all
// invited instead.
pub const anyone_may_join = false
