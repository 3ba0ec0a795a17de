// The routes by which the instructor sets up the course and chooses its TAs.
import error
import json { Json }
import server/http { Request, Response, SignedIn }
import server/members
import server/verbs { Verbs }
import ./access { Instructor }
import ./course { Course }
import ./course_code { CodeHash, CodeText }
import ./roles
import ./state { database }

pub fn add_routes(edit router: http.Router<Text>) {
  router.read("GET /course", (_: SignedIn<Text>) => copy database.state().course)

  // allow(mass-assignment): the instructor sets every field of the course.
  router.write("PUT /course", set_course)
  router.with(http.Options { sensitive: true }, group => {
    group.write("PUT /course/code", (by: Instructor, request: Request, new: NewCode) => {
      set_code(by, request, course_code.hash(new.code))
    })
  })

  router.write(
    "DELETE /course/code",
    (by: Instructor, request: Request) => set_code(by, request, none),
  )
  router.write("PUT /tas/:name", (by: Instructor, request: Request, name: Str) => {
    set_role(by, request, name, roles.ta)
  })

  router.write("DELETE /tas/:name", (by: Instructor, request: Request, name: Str) => {
    set_role(by, request, name, roles.student)
  })
}

fn set_course(by: Instructor, request: Request, wanted: Course) -> Response {
  error.check(wanted.has_known_zone(), code: "unknown_time_zone")
  database.write(request, by, (state, tx) => {
    access.permit_instructor(tx)
    state.course = wanted
    http.json_of(200, wanted)
  })
}

data NewCode is Json { code: CodeText }

fn set_code(by: Instructor, request: Request, hash: CodeHash?) -> Response {
  database.write(request, by, (state, tx) => {
    access.permit_instructor(tx)
    state.code_hash = hash
    http.empty(204)
  })
}

fn set_role(by: Instructor, request: Request, name: Str, role: Int) -> Response {
  database.write(request, by, (_, tx) => {
    // The server sends no mail, so a name that's an email address is never confirmed. It says no
    // more about who signed up than any other name does.
    member = error.found(tx.members.any_by_name(name))
    members.set_role(edit tx, member.id, role, members.as_staff(by), database)

    // A former TA mustn't read a question again by repeating an old request.
    if role < member.role { tx.withhold_stored_responses(member.id) }
    http.empty(204)
  })
}
