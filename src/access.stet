// Who may do what. The studio's people share all of its libraries, so only their roles differ. Each
// role may do all that the ones before it may.
import error
import json { Json }
import server/http
import server/saved_state { Tx }
import server/verbs

// `rank` is the role's number in server/members.
pub table Role | rank: Int {
  designer     | 0
  art_director | 1
  owner        | 2
}

pub Role is Json

pub fn Role.with_rank(rank: Int) -> Role {
  Role.all.first_where(role => role.rank == rank) else panic("members are only given these ranks")
}

// The callers of routes.
pub type Designer = http.SignedIn<Text>
pub type ArtDirector = verbs.HasRole<Text, 1>
pub type Owner = http.Staff<Text>

// A route's caller type refuses others before the change begins. This tests the change's own role,
// which is what `State.rules` and its proofs go by.
pub fn require_director(tx: Tx) {
  if tx.role < Role.art_director.rank { fail error.forbidden() }
}
