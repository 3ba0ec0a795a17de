// Tests of opening, closing and ending the hours.
import tasks
import server/scenarios { TestClient, kill, move_clock, start, wait }
import ./clients {
  add_kiosk, arrive, as_kiosk, close_hours, end_hours, finish, help_next, hire, hours_of,
  instructor, join, leave, open_for, open_hours, positions, pull, refusal, set_clock, sign_up, skip,
  standing_of, status_of, watch_place, with_server,
}

with scenarios

// Returns "" if the student, who isn't in the queue, is given no reason.
fn reason_of(student: TestClient) -> Text {
  place = student.get("/queue/me")
  expect place.text_at("status") == "not_in_queue"
  if place.contains("reason") { place.text_at("reason") } else { "" }
}

test "closing stops anyone joining, and those waiting are pulled and skipped as usual" {
  with_server(() => {
    (tara, ann, bo, cy) = (hire("tara"), arrive("ann"), arrive("bo"), sign_up("cy"))
    kiosk = as_kiosk(add_kiosk("Room 1"))
    expect hours_of(cy) == "open" and tara.get("/queue").text_at("hours") == "open"
    closed = close_hours(tara)
    expect closed.status() == 200 and closed.body == `{"hours":"closed"}`
    expect refusal(join(cy)) == "409 queue_closed" and refusal(join(ann)) == "409 already_waiting"
    expect positions([ann, bo]) == [1, 2]

    for path in ["/hours/open", "/hours/close", "/hours/end"] {
      expect bo.post(path, "").status() == 403 and kiosk.post(path, "").status() == 401
    }

    expect hours_of(ann) == "closed" and hours_of(bo) == "closed"
    expect tara.get("/queue").text_at("hours") == "closed"
    call = pull(kiosk)
    expect call.text_at("student") == "ann" and skip(kiosk, call).text_at("outcome") == "sent_back"
    expect positions([bo, ann]) == [1, 2]

    expect open_hours(instructor()).body == `{"hours":"open"}`
    expect join(cy).int_at("position") == 3
  })
}

test "a join that's refused doesn't finish an open call" {
  with_server(() => {
    (tara, ann) = (hire("tara"), arrive("ann"))
    call = pull(tara)
    _ = close_hours(tara)
    expect refusal(join(ann)) == "409 queue_closed"
    expect status_of(ann) == "called" and hours_of(ann) == "closed"
    expect skip(tara, call).text_at("outcome") == "sent_back"
    expect positions([ann]) == [1] and standing_of(ann) == "first_timer"
  })
}

test "the minutes are a whole number from 1 to 1,440, or are left out" {
  with_server(() => {
    tara = hire("tara")
    _ = close_hours(tara)
    for bad in ["0", "1441", "1.5", "-1", `"10"`, "null", "true", "1e99"] {
      expect tara.post("/hours/open", "\{\"minutes\":{bad}}").status() == 400
    }

    for bad in [`{"minute":10}`, "10", "\{"] {
      expect tara.post("/hours/open", bad).status() == 400
    }

    expect hours_of(tara) == "closed"
    expect tara.post("/hours/open", `{}`).body == `{"hours":"open"}`
    expect open_for(tara, 1).text_at("closes_at").starts_with("2027-03-01T09:01:0")
    expect open_for(tara, 1_440).text_at("closes_at").starts_with("2027-03-02T09:00:0")
  })
}

test "the hours close by themselves on time, and a stream shows it" {
  with_server(() => {
    set_clock("2027-03-01T12:00:00Z")
    (tara, ann, bo) = (hire("tara"), sign_up("ann"), sign_up("bo"))
    closes_at = open_for(tara, 10).text_at("closes_at")
    opened = Clock.monotonic()
    expect closes_at.starts_with("2027-03-01T12:10:0")
    expect tara.get("/queue").text_at("closes_at") == closes_at

    wait(9m)
    expect join(ann).text_at("closes_at") == closes_at
    page = watch_place(bo)
    expect page.next(1s).text_at("closes_at") == closes_at
    expect page.read_for(opened + 10m - 100ms - Clock.monotonic()).is_empty()
    expect page.next(1.1s).body == `{"status":"not_in_queue","hours":"closed"}`
    expect refusal(join(bo)) == "409 queue_closed" and positions([ann]) == [1]
    expect not tara.get("/queue").contains("closes_at")
  })
}

test "the hours and a closing time outlast a restart, even if it passes meanwhile" {
  with_server(() => {
    tara = hire("tara")
    closes_at = open_for(tara, 10).text_at("closes_at")
    kill()
    start([])
    expect tara.get("/queue").text_at("closes_at") == closes_at
    kill()
    wait(11m)
    start([])
    expect hours_of(tara) == "closed"
  })
}

test "each opening replaces the closing time, and closing or ending drops it" {
  with_server(() => {
    tara = hire("tara")
    _ = open_for(tara, 10)
    expect open_hours(tara).body == `{"hours":"open"}`
    wait(11m)
    expect hours_of(tara) == "open"

    _ = open_for(tara, 60)
    _ = open_for(tara, 1)
    wait(1m)
    expect hours_of(tara) == "closed"

    _ = open_for(tara, 10)
    expect close_hours(tara).body == `{"hours":"closed"}`
    _ = open_for(tara, 10)
    expect end_hours(tara).body == `{"hours":"ended","sent_home":0}`
    wait(11m)
    expect hours_of(tara) == "ended"
  })
}

test "ending sends home those who are waiting, and they start new visits next time" {
  with_server(() => {
    (tara, ann) = (hire("tara"), arrive("ann"))
    _ = help_next(tara)
    (bo, cy, di) = (arrive("bo"), arrive("cy"), arrive("di"))
    _ = join(ann)
    (bos_call, cys_call) = (pull(tara), pull(tara))
    pages = [di, ann].map(student => watch_place(student))
    for page in pages { expect page.next(1s).text_at("status") == "waiting" }

    ended = end_hours(tara)
    expect ended.status() == 200 and ended.body == `{"hours":"ended","sent_home":2}`
    for page in pages {
      expect page.next(200ms).body
        == `{"status":"not_in_queue","reason":"hours_ended","hours":"ended"}`
    }

    expect status_of(bo) == "called" and status_of(cy) == "called"
    expect refusal(pull(tara)) == "409 queue_empty" and refusal(join(di)) == "409 queue_closed"
    expect finish(tara, bos_call).status() == 204
    expect skip(tara, cys_call).text_at("outcome") == "sent_home"
    reasons: List<Text> = ["hours_ended", "", "hours_ended", "hours_ended"]
    expect [ann, bo, cy, di].map(student => reason_of(student)) == reasons
    expect end_hours(tara).int_at("sent_home") == 0
    expect close_hours(tara).body == `{"hours":"ended"}`
    kill()
    start([])
    expect hours_of(tara) == "ended"
    expect [ann, bo, cy, di].map(student => reason_of(student)) == reasons

    _ = open_hours(tara)
    expect reason_of(di) == ""
    for student in [ann, bo, cy, di] { expect join(student).status() == 201 }
    expect positions([cy, di, ann, bo]) == [1, 2, 3, 4]
    expect standing_of(ann) == "returning" and standing_of(bo) == "returning"
    expect cy.get("/queue/me").json_at("was_skipped") == "false"
  })
}

test "while the hours are ended, a second skip still removes a student" {
  with_server(() => {
    (tara, ann) = (hire("tara"), arrive("ann"))
    _ = skip(tara, pull(tara))
    call = pull(tara)
    _ = end_hours(tara)
    expect skip(tara, call).text_at("outcome") == "removed" and reason_of(ann) == "missed_calls"
  })
}

test "a skip sends a student back if the hours have opened again since their call began" {
  with_server(() => {
    (tara, _) = (hire("tara"), arrive("ann"))
    call = pull(tara)
    _ = end_hours(tara)
    _ = open_hours(tara)
    expect skip(tara, call).text_at("outcome") == "sent_back"
  })
}

test "when a join, a skip and a pull race the end of the hours, everyone is accounted for" {
  with_server(() => {
    (tara, tom, _, _, cy) = (hire("tara"), hire("tom"), arrive("ann"), arrive("bo"), sign_up("cy"))
    call = pull(tom)
    (ended, joined, skipped, pulled) = simulate(only: [], () => {
      tasks.all(() => end_hours(tara), () => join(cy), () => skip(tom, call), () => pull(tom))
    })

    came = 1 + Int(joined.status() == 201) + Int(skipped.text_at("outcome") == "sent_back")
    expect ended.int_at("sent_home") == came - Int(pulled.status() == 201)
    expect tara.get("/queue").int_at("waiting.size") == 0
  })
}

// This runs many times, with a crash, a power loss, a full disk or a failed sync at each write.
test "whatever fails, ending sends home everyone or nobody" {
  with_server(() => {
    (tara, ann, bo) = (hire("tara"), arrive("ann"), arrive("bo"))
    reply = simulate(() => end_hours(tara))
    if reply.end is :status(200) { expect hours_of(tara) == "ended" }
    expected = if hours_of(tara) == "ended" { "not_in_queue" } else { "waiting" }
    expect status_of(ann) == expected and status_of(bo) == expected
  })
}

test "a student who missed two calls is told so until they next join" {
  with_server(() => {
    (tara, ann) = (hire("tara"), arrive("ann"))
    for _ in 0..2 { _ = skip(tara, pull(tara)) }
    expect reason_of(ann) == "missed_calls"
    _ = open_hours(tara)
    expect reason_of(ann) == "missed_calls"
    _ = join(ann)
    _ = leave(ann)
    expect reason_of(ann) == ""
  })
}

type Stop = close | end | closing_time

test "a reason outlasts the hours and a refused join, but not the next opening" {
  with_server(() => {
    (tara, ann) = (hire("tara"), arrive("ann"))
    for _ in 0..2 { _ = skip(tara, pull(tara)) }
    _ = open_for(tara, 1)
    match each(Stop.all) {
      :close => _ = close_hours(tara)
      :end => _ = end_hours(tara)
      :closing_time => move_clock(1m)
    }

    expect join(ann).status() == 409 and reason_of(ann) == "missed_calls"
    _ = open_hours(tara)
    expect reason_of(ann) == ""
  })
}
