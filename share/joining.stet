// Whether people can create their own accounts. They can't, since a stranger could then book every
// shelf. The cellar master invites each of them.
pub const anyone_may_join = false
