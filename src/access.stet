// Who may do what. The studio's people share all of its libraries, so only their roles differ. Each
// role may do all that the ones before it may.
import json { Json }
import server/http
import server/verbs

// `rank` is the role's number in server/members.
pub table Role | rank: Int {
  designer     | 0
  art_director | 1
  owner        | 2
}

pub Role is Json

pub fn Role.with_rank(rank: Int) -> Role {
  Role.all.first_where(role => role.rank == rank) else panic("members are only given these ranks")
}

// The callers of routes.
pub type Designer = http.SignedIn<Text>
pub type ArtDirector = verbs.HasRole<Text, 1>
pub type Owner = http.Staff<Text>
