// The routes by which the instructor gives keys to the kiosks in TA rooms, and takes them away.
import json { Json }
import server/account
import server/api_keys
import server/http { Request, Response }
import server/members
import server/verbs { Verbs }
import ./access { Instructor, kiosk_team }
import ./blank { is_blank }
import ./state { database }

pub fn add_routes(edit router: http.Router<Text>) {
  router.with(members.slow, group => group.write("POST /kiosks", create))
  router.read("GET /kiosks", list)
  router.write("DELETE /kiosks/:id", revoke)
}

// Students are shown this when the kiosk calls them, so it should say where to go.
type Label = Text
  where it.char_count() <= 80 and not is_blank(it),
    "must have 1 to 80 characters, and can't be blank"

// A key outlasts the session that makes it, so a stolen session mustn't be enough to get one.
data NewKiosk is Json { label: Label, password: account.Password }

data KioskView is Json { id: Text, label: Text, created_at: Moment, last_used_at: Moment? }
data KiosksView is Json { kiosks: List<KioskView> }

fn view_of(key: api_keys.Key) -> KioskView {
  KioskView {
    id: key.id,
    label: key.label,
    created_at: key.created_at,
    last_used_at: key.last_used_at,
  }
}

// The library adds the key's text to the response, which is the only time that it's shown.
fn create(by: Instructor, request: Request, new: NewKiosk) -> Response {
  api_keys.create(
    request,
    http.caller_of_staff(by),
    new.password,
    new.label,
    database,
    password_grace: 0s,
    respond: (_, _, key) => http.json_of(201, view_of(key)),
    rights: :team(kiosk_team),
    prefix: "kiosk_",
  )
}

fn list(_: Instructor) -> KiosksView {
  KiosksView { kiosks: api_keys.list(database.members(), :team(kiosk_team)).map(view_of) }
}

fn revoke(by: Instructor, request: Request, id: Str) -> Response {
  database.write(request, by, (_, tx) => {
    api_keys.revoke(edit tx, :team(kiosk_team), id)
    http.empty(204)
  })
}
