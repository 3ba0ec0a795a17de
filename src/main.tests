// Tests that try every route of the server, including any that's added later.
import server/access_test { Customer }
import server/request_search
import server/scenarios
import ./clients {
  add_kiosk, arrive, as_kiosk, change_password, hand_back, help_next, hire, instructor, join, leave,
  log_in, open_for, pull, reset_password, set_code, set_course, skip, with_server,
}

with scenarios

// Here a customer is one student. If a test can't make a route work, send that route a request
// here.
fn set_up_customer(name: Str) -> Customer {
  // The test may have closed or ended the hours since it set up the last student.
  expect open_for(instructor(), 600).status() == 200
  expect change_password(arrive(name), "{name} password", "{name} password").status() == 200
  expect reset_password(instructor(), name, "{name} password").status() == 204
  (student, spare, prof) = (log_in(name), log_in(name), instructor())
  _ = leave(student)
  _ = join(student, "Another question from {name}")
  ta = hire("ta-{name}")
  kiosk = as_kiosk(add_kiosk("room-{name}"))
  _ = skip(kiosk, pull(kiosk))
  _ = hand_back(kiosk, pull(kiosk))
  _ = help_next(ta)
  _ = join(student, "A last question from {name}")
  _ = set_course(prof, 5)
  _ = set_code(prof, "a code for the course")
  _ = prof.delete("/course/code")
  Customer {
    people: [student],
    staff: [prof, ta, kiosk],
    staff_only: [
      "PUT /course", "/course/code", "/tas/*", "GET /queue", "/queue/events", "/calls/*",
      "/kiosks/*", "/accounts/*", "/hours/*",
    ],
    refused: [
      (ta, "PUT DELETE /tas/*"),
      (ta, "PUT /course"),
      (ta, "/course/code"),
      (ta, "/kiosks/*"),
      (ta, "/accounts/*"),
      (kiosk, "/* except /calls/* /signup /login /healthz / /page.js /session.js /staff /staff.js"),
    ],
    leavers: [(spare, spare.new_request("POST", "/logout", ""))],
  }
}

test "each route keeps students apart" {
  set_time_limit(5m)

  exceptions: List<access_test.Exception> = [
    // A position and the queue's length are meant to count the other students.
    :shared_reply("GET /queue/me"),
    :shared_reply("GET /queue/me/events"),
    // The pages are the same for everyone.
    :shared_reply("GET /"),
    :shared_reply("GET /page.js"),
    // Once these have been tried, nobody can join. So they have a test of their own, below.
    :untested("POST /hours/close"),
    :untested("POST /hours/end"),
    // So do these. With them in this one, it can't get POST /queue to work a second time.
    :untested("GET /session.js"),
    :untested("GET /staff"),
    :untested("GET /staff.js"),
  ]

  access_test.run(with_server, set_up_customer, exceptions)
}

test "only TAs and the instructor change the hours, and anyone may load their page" {
  set_time_limit(5m)

  // The test also needs a route that works for a student, and one for a kiosk.
  others: Text = "/* except /hours/* /session.js /staff /staff.js /course /calls/*"
  access_test.run(with_server, set_up_customer, [
    :untested(others),
    :shared_reply("GET /session.js"),
    :shared_reply("GET /staff"),
    :shared_reply("GET /staff.js"),
  ])
}

// This sends thousands of generated requests, and fails if one breaks a rule in src/rules/, causes
// a panic or gets a 500.
test "no sequence of requests breaks a rule" (seed: request_search.Seed) {
  request_search.run(with_server, seed, set_up_customer)
}
