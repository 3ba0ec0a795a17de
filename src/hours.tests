// Tests of opening and closing the hours.
import tasks
import server/scenarios { TestClient, checkpoint, kill, move_clock, start, wait }
import ./clients {
  add_kiosk, arrive, as_kiosk, close_hours, hire, hours_of, instructor, join, open_for, open_hours,
  positions, pull, refusal, sign_up, skip, standing_of, status_of, with_server,
}

with scenarios

test "closing stops anyone joining, and those waiting are pulled and skipped as usual" {
  with_server(() => {
    (tara, ann, bo, cy) = (hire("tara"), arrive("ann"), arrive("bo"), sign_up("cy"))
    kiosk = as_kiosk(add_kiosk("Room 1"))
    expect hours_of(cy) == "open" and tara.get("/queue").text_at("hours") == "open"
    closed = close_hours(tara)
    expect closed.status() == 200 and closed.body == `{"hours":"closed"}`
    expect refusal(join(cy)) == "409 queue_closed" and refusal(join(ann)) == "409 already_waiting"
    expect positions([ann, bo]) == [1, 2]

    for path in ["/hours/open", "/hours/close"] {
      expect bo.post(path, "").status() == 403 and kiosk.post(path, "").status() == 401
    }

    expect hours_of(ann) == "closed" and hours_of(bo) == "closed"
    expect tara.get("/queue").text_at("hours") == "closed"
    call = pull(kiosk)
    expect call.text_at("student") == "ann" and skip(kiosk, call).text_at("outcome") == "sent_back"
    expect positions([bo, ann]) == [1, 2]

    expect open_hours(instructor()).body == `{"hours":"open"}`
    expect join(cy).int_at("position") == 3
  })
}

test "a join that's refused doesn't finish an open call" {
  with_server(() => {
    (tara, ann) = (hire("tara"), arrive("ann"))
    call = pull(tara)
    _ = close_hours(tara)
    expect refusal(join(ann)) == "409 queue_closed"
    expect status_of(ann) == "called" and hours_of(ann) == "closed"
    expect skip(tara, call).text_at("outcome") == "sent_back"
    expect positions([ann]) == [1] and standing_of(ann) == "first_timer"
  })
}

test "the minutes are a whole number from 1 to 1,440, or are left out" {
  with_server(() => {
    tara = hire("tara")
    _ = close_hours(tara)
    for bad in ["0", "1441", "1.5", "-1", `"10"`, "null", "true", "1e99"] {
      expect tara.post("/hours/open", "\{\"minutes\":{bad}}").status() == 400
    }

    for bad in [`{"minute":10}`, "10", "\{"] {
      expect tara.post("/hours/open", bad).status() == 400
    }

    expect hours_of(tara) == "closed"
    expect tara.post("/hours/open", `{}`).body == `{"hours":"open"}`
    expect open_for(tara, 1).text_at("closes_at").starts_with("2027-03-01T09:01:0")
    expect open_for(tara, 1_440).text_at("closes_at").starts_with("2027-03-02T09:00:0")
  })
}

test "the hours close by themselves on time, and a stream shows it" {
  with_server(() => {
    move_clock(3h)
    (tara, ann, bo) = (hire("tara"), sign_up("ann"), sign_up("bo"))
    closes_at = open_for(tara, 10).text_at("closes_at")
    opened = Clock.monotonic()
    expect closes_at.starts_with("2027-03-01T12:10:0")
    expect tara.get("/queue").text_at("closes_at") == closes_at

    wait(9m)
    expect join(ann).text_at("closes_at") == closes_at
    page = bo.stream("/queue/me/events")
    expect page.next(1s).text_at("closes_at") == closes_at
    expect page.read_for(opened + 10m - 100ms - Clock.monotonic()).is_empty()
    expect page.next(1.1s).body == `{"status":"not_in_queue","hours":"closed"}`
    expect refusal(join(bo)) == "409 queue_closed" and positions([ann]) == [1]
    expect not tara.get("/queue").contains("closes_at")
  })
}

test "the hours and a closing time outlast a restart, even if it passes meanwhile" {
  with_server(() => {
    tara = hire("tara")
    closes_at = open_for(tara, 10).text_at("closes_at")
    kill()
    start([])
    expect tara.get("/queue").text_at("closes_at") == closes_at
    kill()
    wait(11m)
    start([])
    expect hours_of(tara) == "closed"
  })
}

test "each opening replaces the closing time, and closing drops it" {
  with_server(() => {
    tara = hire("tara")
    _ = open_for(tara, 10)
    expect open_hours(tara).body == `{"hours":"open"}`
    wait(11m)
    expect hours_of(tara) == "open"

    _ = open_for(tara, 60)
    _ = open_for(tara, 1)
    wait(1m)
    expect hours_of(tara) == "closed"

    _ = open_for(tara, 10)
    expect close_hours(tara).body == `{"hours":"closed"}`
  })
}

test "setting the clock back puts off a closing, but doesn't undo one" {
  with_server(() => {
    (tara, ann) = (hire("tara"), sign_up("ann"))
    _ = open_for(tara, 2)
    move_clock(-2m)
    wait(3m)
    expect hours_of(ann) == "open"
    wait(1m + 200ms)
    move_clock(-each(30s, 2h))
    expect hours_of(ann) == "closed" and refusal(join(ann)) == "409 queue_closed"
    kill()
    start([])
    expect hours_of(ann) == "closed"
  })
}
