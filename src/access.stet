// Who may do what.
import json { Json }
import server/http
import server/verbs

// The rank is the role's number in server/members, so it's saved with each account.
pub table Role | rank: Int {
  buyer        | 0
  staff        | 1
  admin        | 2
}

pub Role is Json

// The library calls its most trusted callers staff. Here those are the administrators.
pub type Admin = http.Staff<Text>

// Someone who works for the group: one of its staff, or an administrator.
pub type Insider = verbs.HasRole<Text, 1>
