// Who may do what. A handler's first parameter says who may call it.
import error
import server/api_keys
import server/http
import server/members
import server/saved_state { Tx }
import server/verbs
import ./machine_clock
import ./roles
import ./state { State, database }
import ./visit { Puller }

pub type Ta = verbs.HasRole<Text, roles.ta>

// main makes the instructor's role the one that `Staff` requires.
pub type Instructor = http.Staff<Text>

// Every kiosk's key belongs to this team, so it doesn't depend on the account that made it.
pub const kiosk_team: Str = "kiosks"

// Only the routes under these options accept a kiosk's key.
pub const open_to_kiosks = http.Options { caller_kinds: ["_", "team_key"] }

// A TA or a kiosk.
pub check Helper { pub caller: http.SignedIn<Text>, name: Text }

pub Helper is verbs.Caller<Text> {
  checks = ["ta_or_kiosk"]

  fn admit(take by: http.SignedIn<Text>, _given: (), edit _tx: verbs.NoDatabase) -> Helper {
    everyone = database.members()
    if by.role >= roles.ta { return Helper { name: name_of(everyone, by.id), caller: by } }

    keys = api_keys.list(everyone, :team(kiosk_team))
    key = keys.first_where(key => by.id == roles.kiosk_prefix + key.id) else fail error.forbidden()
    Helper { name: key.label, caller: by }
  }
}

// A stream outlasts the check that let it begin, so it asks this before each event.
pub fn permit_to_watch(everyone: members.Members, id: Str) {
  if not (everyone.get(id) is some(member) and member.role >= roles.ta) { fail error.forbidden() }
}

// A handler's first parameter has already refused the wrong callers. A proof of `State.rules` only
// knows what the change itself has tested, so these test its `tx` as well.
pub fn permit_instructor(tx: Tx) {
  if tx.role < roles.instructor { fail error.forbidden() }
}

pub fn permit_ta(tx: Tx) {
  if tx.role < roles.ta { fail error.forbidden() }
}

fn permit_helper(tx: Tx) {
  if tx.role < roles.ta and not tx.user_id.starts_with(roles.kiosk_prefix) {
    fail error.forbidden()
  }
}

pub fn Helper.as_puller(self, tx: Tx) -> Puller {
  permit_helper(tx)
  Puller { id: tx.user_id, name: @name }
}

// Returns the student who is in this call, if the helper may end it. A TA may end any call. A kiosk
// is unattended, so it may end only its own, and others get 404 as if they didn't exist.
pub fn student_in_call(state: State, tx: Tx, id: Str) -> Text {
  permit_helper(tx)
  (student, call) = error.found(state.calls.find(it => it.id, id))
  if tx.role < roles.ta and call.by.id != tx.user_id { fail error.not_found() }

  // The job that finishes such a call can run late, as after a restart. Unlike a pull, this goes by
  // the store's time, or it could let through a skip or a hand-back that the rules then refuse.
  if machine_clock.for_deadline(tx) >= call.lapses_at() { fail error.not_found() }
  student
}

pub fn name_of(everyone: members.Members, id: Str) -> Text {
  member = everyone.get(id) else panic("no account is ever removed")
  member.name
}
