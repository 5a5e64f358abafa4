// Each account has one role, which is saved as its rank (`user.role`). An export that takes `Staff`
// in place of `User` is for the order desk and the owners, and refuses weavers.
import calls

pub type Role = weaver | desk | owner

// The gap is for roles that are added later, since a saved rank can't change its meaning.
pub table Role.rank(self) -> Int {
  :weaver => 0
  :desk   => 1
  :owner  => 5
}

// Every rule about who may do what compares ranks, and a new account's is 0.
claim Role.weaver.rank() == 0 and 0 < Role.desk.rank() < Role.owner.rank()

pub fn with_rank(rank: Int) -> Role {
  Role.all.filter(role => role.rank() <= rank).max_by(role => role.rank()) else :weaver
}

pub fn check_is_owner(rank: Int) {
  if rank < Role.owner.rank() { fail calls.forbidden("Only an owner can give out roles.") }
}
