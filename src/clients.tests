// Helpers for the tests that run the real server on a simulated network, disk and clock.
import json
import time
import server/scenarios { OpenStream, Reply, TestClient, anonymous, as_user, move_clock }
import ./main

// The scene begins just after 09:00 UTC on 2027-03-01.
pub fn with_server(scene: fn()) {
  settings = ["INSTRUCTOR_NAME=prof", "INSTRUCTOR_PASSWORD=prof password"]
  scenarios.run(main.main, settings: settings, scene)
}

// Sets the machine's clock to a time such as "2027-03-01T12:00:00Z", without letting any time pass.
pub fn set_clock(to: Str) {
  moment = time.parse(to) else panic("that's a time")
  move_clock(moment - Clock.now())
}

fn send_password(path: Str, name: Str) -> TestClient {
  as_user(name).with_login(anonymous().post(path, "name={name}&password={name}+password", :form))
}

pub fn sign_up(name: Str) -> TestClient { send_password("/signup", name) }

pub fn log_in(name: Str) -> TestClient { send_password("/login", name) }

pub fn change_password(client: TestClient, old_password: Str, new_password: Str) -> Reply {
  body = json.object().put("old_password", old_password).put("new_password", new_password)
  client.put("/password", body.finish())
}

pub fn reset_password(
  client: TestClient,
  name: Str,
  new_password: Str,
  own_password: Str = "prof password",
) -> Reply {
  body = json.object().put("new_password", new_password).put("password", own_password)
  client.put("/accounts/{name}/password", body.finish())
}

pub fn refusal(reply: Reply) -> Text { "{reply.status()} {reply.text_at("error")}" }

pub fn instructor() -> TestClient { log_in("prof") }

pub fn hire(name: Str) -> TestClient {
  ta = sign_up(name)
  expect instructor().put("/tas/{name}", "").status() == 204
  ta
}

pub fn add_kiosk(label: Str) -> Reply {
  body = json.object().put("label", label).put("password", "prof password")
  instructor().post("/kiosks", body.finish())
}

// `made` is the reply from `add_kiosk`.
pub fn as_kiosk(made: Reply) -> TestClient {
  as_user(made.text_at("label")).with_header("authorization", "Bearer {made.text_at("key")}")
}

pub fn set_course(client: TestClient, max_wait_minutes: Int, time_zone: Str = "UTC") -> Reply {
  body = json.object().put("max_wait_minutes", max_wait_minutes).put("time_zone", time_zone)
  client.put("/course", body.finish())
}

pub fn set_code(client: TestClient, code: Str) -> Reply {
  client.put("/course/code", json.object().put("code", code).finish())
}

pub fn join(student: TestClient, question: Str = "Why?") -> Reply {
  student.post("/queue", json.object().put("question", question).finish())
}

pub fn leave(student: TestClient) -> Reply { student.delete("/queue/me") }

// Signs up a student, and puts them in the queue.
pub fn arrive(name: Str) -> TestClient {
  student = sign_up(name)
  expect join(student, "A question from {name}").status() == 201
  student
}

pub fn positions(students: [TestClient]) -> List<Int> {
  students.map(student => student.get("/queue/me").int_at("position"))
}

pub fn status_of(student: TestClient) -> Text { student.get("/queue/me").text_at("status") }

pub fn standing_of(student: TestClient) -> Text { student.get("/queue/me").text_at("standing") }

// The names on the TAs' list of who is waiting, in order.
pub fn listed(ta: TestClient) -> List<Text> {
  board = ta.get("/queue")
  List.filled_by(board.int_at("waiting.size"), i => board.text_at("waiting.{i}.student"))
}

pub fn watch_place(student: TestClient) -> OpenStream { student.stream("/queue/me/events") }

pub fn watch_queue(ta: TestClient) -> OpenStream { ta.stream("/queue/events") }

pub fn pull(helper: TestClient) -> Reply { helper.post("/calls", "") }

// Pulls the next student and finishes with them. Returns their name.
pub fn help_next(helper: TestClient) -> Text {
  call = pull(helper)
  expect finish(helper, call).status() == 204
  call.text_at("student")
}

// `call` is the reply from `pull`, and `how` is the last part of the route's path.
pub fn end_call(helper: TestClient, call: Reply, how: Str) -> Reply {
  helper.post("/calls/{call.text_at("id")}/{how}", "")
}

pub fn finish(helper: TestClient, call: Reply) -> Reply { end_call(helper, call, "finish") }

pub fn skip(helper: TestClient, call: Reply) -> Reply { end_call(helper, call, "skip") }

pub fn hand_back(helper: TestClient, call: Reply) -> Reply { end_call(helper, call, "hand_back") }

pub fn open_hours(ta: TestClient) -> Reply { ta.post("/hours/open", "") }

pub fn open_for(ta: TestClient, minutes: Int) -> Reply {
  ta.post("/hours/open", json.object().put("minutes", minutes).finish())
}

pub fn close_hours(ta: TestClient) -> Reply { ta.post("/hours/close", "") }

pub fn end_hours(ta: TestClient) -> Reply { ta.post("/hours/end", "") }

pub fn hours_of(student: TestClient) -> Text { student.get("/queue/me").text_at("hours") }
