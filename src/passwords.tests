import json
import tasks
import server/scenarios { Reply, anonymous, as_user, checkpoint, count_files_containing, start }
import ./clients {
  add_kiosk, arrive, as_kiosk, change_password, help_next, hire, instructor, join, log_in,
  positions, pull, refusal, reset_password, set_code, set_course, sign_up, standing_of, watch_place,
  with_server,
}

with scenarios

const fresh: Str = "a fresh password"

fn try_log_in(name: Str, password: Str) -> Reply {
  anonymous().post("/login", json.object().put("name", name).put("password", password).finish())
}

fn logs_in(name: Str, password: Str) -> Bool { try_log_in(name, password).status() == 200 }

test "changing my password ends my sessions and streams, and keeps my place" {
  with_server(() => {
    (ann, bo) = (arrive("ann"), arrive("bo"))
    sessions = [ann, log_in("ann")]
    page = watch_place(ann)
    expect refusal(change_password(ann, "wrong password", fresh)) == "403 bad_password"
    expect change_password(ann, "ann password", "short").status() == 400
    expect positions(sessions) == [1, 1] and page.wait_for_close(2s) is none
    expect logs_in("ann", "ann password") and not logs_in("ann", fresh)

    changed = change_password(ann, "ann password", fresh)
    expect changed.status() == 200
    for session in sessions { expect session.get("/queue/me").status() == 401 }
    expect page.wait_for_close(2s) is not none
    expect logs_in("ann", fresh) and not logs_in("ann", "ann password")
    expect positions([as_user("ann").with_login(changed), bo]) == [1, 2]
  })
}

test "the instructor's new password outlasts a restart, and kiosks keep working" {
  with_server(() => {
    kiosk = as_kiosk(add_kiosk("Room 12"))
    expect change_password(instructor(), "prof password", fresh).status() == 200
    start([])
    expect try_log_in("prof", fresh).int_at("role") == 2 and not logs_in("prof", "prof password")
    _ = arrive("ann")
    expect pull(kiosk).text_at("student") == "ann"
    for client in [kiosk, anonymous()] {
      expect change_password(client, fresh, "yet another one").status() == 401
    }
  })
}

// Each of these is too short, too long, too common, or the account's name.
fn weak_passwords() -> List<Text> {
  [
    "",
    "é".repeat(7),
    "x".repeat(4_097),
    "iloveyou",
    "éléonore",
    "ÉLÉONORE ",
    "e\u{301}le\u{301}onore",
  ]
}

test "a changed or reset password has to pass sign-up's rules" {
  with_server(() => {
    for weak in weak_passwords() {
      body = json.object().put("name", "éléonore").put("password", weak).finish()
      expect refusal(anonymous().post("/signup", body)) == "400 bad_password"
    }

    student = sign_up("éléonore")
    for weak in weak_passwords() {
      expect refusal(change_password(student, "éléonore password", weak)) == "400 bad_password"
      expect refusal(reset_password(instructor(), "%C3%A9l%C3%A9onore", weak)) == "400 bad_password"
    }

    expect logs_in("éléonore", "éléonore password") and student.get("/queue/me").status() == 200
  })
}

test "when two sessions change the password at once, only one does" {
  with_server(() => {
    (sessions, wanted) =
      ([sign_up("ann"), log_in("ann")], ["the first choice", "the second choice"])
    replies = simulate(
      only: [],
      () => tasks.map_index(2, i => change_password(sessions[i], "ann password", wanted[i])),
    )
    expect replies.count(reply => reply.status() == 200) == 1
    for i, reply in replies { expect logs_in("ann", wanted[i]) == (reply.status() == 200) }
  })
}

test "the instructor resets a password, and the student keeps their place and history" {
  with_server(() => {
    (prof, tara, ann) = (instructor(), hire("tara"), arrive("ann"))
    expect help_next(tara) == "ann" and join(ann).status() == 201
    (bo, page) = (arrive("bo"), watch_place(ann))
    expect reset_password(tara, "ann", fresh, "tara password").status() == 403
    expect reset_password(bo, "ann", fresh, "bo password").status() == 403
    expect refusal(reset_password(prof, "ann", fresh, "wrong password")) == "403 bad_password"
    expect reset_password(prof, "nobody", fresh).status() == 404
    expect reset_password(prof, "prof", fresh).status() == 403
    expect positions([bo, ann]) == [1, 2] and page.wait_for_close(2s) is none
    expect logs_in("ann", "ann password") and logs_in("prof", "prof password")

    expect reset_password(prof, "ann", fresh).status() == 204
    expect ann.get("/queue/me").status() == 401 and page.wait_for_close(2s) is not none
    expect not logs_in("ann", "ann password")
    back = as_user("ann").with_login(try_log_in("ann", fresh))
    expect positions([bo, back]) == [1, 2] and standing_of(back) == "returning"
  })
}

test "a TA whose password is reset keeps their role and their call" {
  with_server(() => {
    (tara, _) = (hire("tara@uni.edu"), arrive("ann"))
    call = pull(tara)
    expect reset_password(instructor(), "Tara@uni.edu", fresh).status() == 204
    expect tara.get("/queue").status() == 401
    back = as_user("tara").with_login(try_log_in("tara@uni.edu", fresh))
    expect back.get("/queue").json_at("calls.0") == call.body
  })
}

test "a reset shuts out a thief who is logging in or changing the password at that moment" {
  with_server(() => {
    (prof, thief) = (instructor(), sign_up("ann"))
    (was_reset, changed, logged_in) = simulate(
      only: [],
      () => tasks.all(
        () => reset_password(prof, "ann", fresh),
        () => change_password(thief, "ann password", "the thief's choice"),
        () => try_log_in("ann", "ann password"),
      ),
    )

    expect was_reset.status() == 204 and logs_in("ann", fresh)
    for reply in [changed, logged_in].filter(it => it.status() == 200) {
      expect as_user("thief").with_login(reply).get("/queue/me").status() == 401
    }
  })
}

test "no password reaches a log or a file" {
  with_server(() => {
    (prof, ann, since) = (instructor(), sign_up("ann"), checkpoint())
    expect change_password(ann, "ann password", fresh).status() == 200
    expect reset_password(prof, "ann", fresh).status() == 204
    expect since.places_reached("/password") == [:log]
    for password in [fresh, "ann password", "prof password"] {
      expect since.places_reached(password).is_empty() and count_files_containing(password) == 0
    }
  })
}

// README.md gives this as the way back in.
test "an instructor who has lost their password starts the server with a new name" {
  with_server(() => {
    (kiosk, ann) = (as_kiosk(add_kiosk("Room 12")), arrive("ann"))
    expect set_code(instructor(), "maple-7-river").status() == 204
    start(["INSTRUCTOR_PASSWORD=prof2 password"])
    expect not logs_in("prof", "prof2 password")

    start(["INSTRUCTOR_NAME=prof2"])
    expect set_course(log_in("prof2"), 5).status() == 200
    expect reset_password(log_in("prof2"), "prof", fresh, "prof2 password").status() == 403
    expect positions([ann]) == [1] and pull(kiosk).status() == 201
  })
}
