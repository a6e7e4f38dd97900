// Who may do what.
import server/http

pub const admin_role = 2

// The library calls its most trusted callers staff. Here those are the administrators.
pub type Admin = http.Staff<Text>
