// Who may do what. A handler's first parameter says who may call it.
import server/http
import server/verbs
import ./roles

pub type Ta = verbs.HasRole<Text, roles.ta>

// main makes the instructor's role the one that `Staff` requires.
pub type Instructor = http.Staff<Text>
