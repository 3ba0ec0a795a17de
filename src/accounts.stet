// Signing up, and logging in and out. There's no route to delete an account, since a regular could
// use it to come back under the same name as a first-timer.
import error
import server/account
import server/http { Anyone, NoLimit, Request, Response, SignedIn }
import server/members
import server/rate
import server/saved_state { Draft }
import server/verbs { Verbs }
import ./course_code
import ./state { State, database }

// From one address. A whole class may sign up in one lecture, from behind the same one.
pub const hourly_sign_ups = 2_000

const wrong_codes = rate.Rate {
  name: "wrong_codes",
  n: hourly_sign_ups,
  per: 1h,
  burst: hourly_sign_ups,
}

pub fn add_routes(edit router: http.Router<Text>) {
  router.write("POST /logout", log_out)

  // These hash a password, so they get a longer time limit.
  router.with(members.slow, group => {
    group.write("POST /signup", sign_up)
    group.write("POST /login", log_in)
  })
}

// server/members limits the rate of these two itself.
fn sign_up(_: Anyone<NoLimit>, request: Request) -> Response {
  // A code that can't be read as text is a wrong one.
  code = account.text_if_sent(request, "course_code") catch _ { none }

  // This comes first, so that a stranger can't learn which names are taken.
  check_guess(request, code)
  login = members.login_in(request, "name")
  members.sign_up_and_log_in(request, login, database, (Draft { state, .. }, member) => {
    // The code may have changed while the password was being hashed.
    if not course_code.admits(state.code_hash, code) { fail bad_course_code() }
    member.to_member().to_response()
  })
}

fn check_guess(request: Request, code: Text?) {
  required = database.state().code_hash else return

  // A right code is charged too, and then refunded, so that guessing stops at the limit.
  address = "{request.source()}"
  receipt =
    rate.try_charge(wrong_codes, address, 1) else fail rate.over_limit_error(wrong_codes, address)
  if not course_code.admits(required, code) {
    rate.commit(take receipt)
    fail bad_course_code()
  }

  rate.refund(wrong_codes, take receipt)
}

fn bad_course_code() -> error.Error { error.forbidden(code: "bad_course_code") }

fn log_in(_: Anyone<NoLimit>, request: Request) -> Response {
  members.log_in_by_name(request, database)
}

fn log_out(caller: SignedIn<Text>, request: Request) -> Response {
  members.log_out(request, caller, database)
}
