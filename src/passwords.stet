// The routes that replace a password. The library ends the account's sessions and their streams.
import error
import json { Json }
import unicode
import server/account
import server/http { Request, Response, SignedIn }
import server/members
import server/verbs { Verbs }
import ./access { Instructor }
import ./state { database }

pub fn add_routes(edit router: http.Router<Text>) {
  router.with(members.slow, group => {
    group.write("PUT /password", change_own)
    group.write("PUT /accounts/:name/password", reset)
  })
}

// The library applies sign-up's other rules to every new password, but not this one.
fn check_is_not_name(password: Str, name: Str) {
  error.check(
    unicode.name_key(password) != unicode.name_key(name),
    "the password can't be the name that you sign in with",
    code: "bad_password",
  )
}

data Change is Json { old_password: account.Password, new_password: Text }

// The library adds a new session's `token` to the response.
fn change_own(caller: SignedIn<Text>, request: Request, change: Change) -> Response {
  wanted = account.Password(change.new_password)
  members.new_password(request, caller, change.old_password, wanted, database, (_, member) => {
    check_is_not_name(change.new_password, member.name)
    member.to_response()
  })
}

// `password` is the instructor's own, so that a stolen session isn't enough to take an account.
data Reset is Json { password: account.Password, new_password: Text }

fn reset(by: Instructor, request: Request, name: Str, sent: Reset) -> Response {
  members.confirm_password(request, http.caller_of_staff(by), sent.password, database)
  member = error.found(database.members().any_by_name(name))
  check_is_not_name(sent.new_password, member.name)
  hash = members.hash_password(sent.new_password, database)
  database.write(request, by, (_, tx) => {
    // This permission covers only lower roles, so an instructor's account gets 403.
    members.set_password(edit tx, member.id, hash, members.as_staff(by), database)
    http.empty(204)
  })
}
