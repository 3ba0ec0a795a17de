import json
import tasks
import server/scenarios { Reply, TestClient, anonymous, as_user, checkpoint, start }
import ./clients {
  add_kiosk, arrive, as_kiosk, change_password, hire, instructor, log_in, positions, pull, refusal,
  sign_up, with_server,
}

with scenarios

const fresh: Str = "a fresh password"

fn try_log_in(name: Str, password: Str) -> Reply {
  anonymous().post("/login", json.object().put("name", name).put("password", password).finish())
}

fn logs_in(name: Str, password: Str) -> Bool { try_log_in(name, password).status() == 200 }

test "changing my password ends my sessions and streams, and keeps my place" {
  with_server(() => {
    (ann, bo) = (arrive("ann"), arrive("bo"))
    sessions = [ann, log_in("ann")]
    page = ann.stream("/queue/me/events")
    expect refusal(change_password(ann, "wrong password", fresh)) == "403 bad_password"
    expect change_password(ann, "ann password", "short").status() == 400
    expect positions(sessions) == [1, 1] and page.wait_for_close(2s) is none
    expect logs_in("ann", "ann password") and not logs_in("ann", fresh)

    changed = change_password(ann, "ann password", fresh)
    expect changed.status() == 200
    for session in sessions { expect session.get("/queue/me").status() == 401 }
    expect page.wait_for_close(2s) is not none
    expect logs_in("ann", fresh) and not logs_in("ann", "ann password")
    expect positions([as_user("ann").with_login(changed), bo]) == [1, 2]
  })
}

test "the instructor's new password outlasts a restart, and kiosks keep working" {
  with_server(() => {
    kiosk = as_kiosk(add_kiosk("Room 12"))
    expect change_password(instructor(), "prof password", fresh).status() == 200
    start([])
    expect try_log_in("prof", fresh).int_at("role") == 2 and not logs_in("prof", "prof password")
    _ = arrive("ann")
    expect pull(kiosk).text_at("student") == "ann"
    for client in [kiosk, anonymous()] {
      expect change_password(client, fresh, "yet another one").status() == 401
    }
  })
}

// Each of these is too short, too long, too common, or the account's name.
fn weak_passwords() -> List<Text> {
  [
    "",
    "é".repeat(7),
    "x".repeat(4_097),
    "iloveyou",
    "éléonore",
    "ÉLÉONORE ",
    "e\u{301}le\u{301}onore",
  ]
}

test "a changed password has to pass sign-up's rules" {
  with_server(() => {
    for weak in weak_passwords() {
      body = json.object().put("name", "éléonore").put("password", weak).finish()
      expect refusal(anonymous().post("/signup", body)) == "400 bad_password"
    }

    student = sign_up("éléonore")
    for weak in weak_passwords() {
      expect refusal(change_password(student, "éléonore password", weak)) == "400 bad_password"
    }

    expect logs_in("éléonore", "éléonore password") and student.get("/queue/me").status() == 200
  })
}

test "when two sessions change the password at once, only one does" {
  with_server(() => {
    (sessions, wanted) =
      ([sign_up("ann"), log_in("ann")], ["the first choice", "the second choice"])
    replies = simulate(
      only: [],
      () => tasks.map_index(2, i => change_password(sessions[i], "ann password", wanted[i])),
    )
    expect replies.count(reply => reply.status() == 200) == 1
    for i, reply in replies { expect logs_in("ann", wanted[i]) == (reply.status() == 200) }
  })
}
