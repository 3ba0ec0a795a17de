// Tests of the stream that keeps the staff's page up to date.
import tasks
import server/scenarios { Reply, anonymous, move_clock, send_sigterm, wait }
import ./clients {
  add_kiosk, arrive, as_kiosk, change_password, help_next, hire, instructor, join, open_for, pull,
  reset_password, set_course, sign_up, watch_queue, with_server,
}
import ./queue

with scenarios

// Each waiting student's name and standing, in order.
fn line_in(event: Reply) -> List<Text> {
  List.filled_by(event.int_at("waiting.size"), i => {
    "{event.text_at("waiting.{i}.student")} {event.text_at("waiting.{i}.standing")}"
  })
}

test "only those who may see the queue may stream it" {
  with_server(() => {
    expect watch_queue(arrive("ann")).response.status() == 403
    expect watch_queue(as_kiosk(add_kiosk("Room 1"))).response.status() == 401
    expect watch_queue(anonymous()).response.status() == 401
    expect line_in(watch_queue(instructor()).next(200ms)) == ["ann first_timer"]
  })
}

test "the stream sends what GET /queue shows, at once and at each change, and is quiet otherwise" {
  with_server(() => {
    tara = hire("tara")
    page = watch_queue(tara)
    for step in 0..4 {
      match step {
        0 => {}
        1 => _ = arrive("ann")
        2 => _ = open_for(tara, 1)
        else => _ = pull(tara)
      }

      event = page.next(200ms)
      expect event.header("event") == "queue" and event.body == tara.get("/queue").body
      expect page.read_for(10s).is_empty()
    }

    expect page.read_for(39s).is_empty()
    closed = page.next(2s)
    expect closed.text_at("hours") == "closed" and not closed.contains("closes_at")
    send_sigterm()
    expect page.wait_for_close(1s) == 1000
  })
}

test "the stream shows a student reaching the maximum wait, with no request" {
  with_server(() => {
    (tara, ann) = (hire("tara"), arrive("ann"))
    _ = set_course(instructor(), 1)
    page = watch_queue(tara)
    _ = help_next(tara)
    _ = join(ann)
    wait(30s)
    _ = arrive("bo")
    expect page.read_for(200ms).last().map(line_in) == ["bo first_timer", "ann returning"]
    expect page.read_for(31s).map(line_in) == [["ann overdue", "bo first_timer"]]

    _ = instructor().delete("/tas/tara")
    _ = arrive("cy")
    expect page.read_for(2s).is_empty() and page.wait_for_close(0s) is not none
  })
}

test "an event's id is the server's time, by which a page can time waits" {
  with_server(() => {
    (tara, _) = (hire("tara"), arrive("ann"))
    wait(5m)
    page = watch_queue(tara)
    expect page.next(200ms).header("id").starts_with("2027-03-01T09:05:0")
    move_clock(-2h)
    event = page.next(3s)
    expect event.header("id").starts_with("2027-03-01T07:05:0")
    expect event.text_at("waiting.0.waiting_since").starts_with("2027-03-01T07:00:0")
  })
}

type Loss = demotion | logout | new_password | reset

test "the stream ends with the role or the session, and shows nothing from after that" {
  with_server(() => {
    (tara, prof, cy) = (hire("tara"), instructor(), sign_up("cy"))
    loss = each(Loss.all)
    page = watch_queue(tara)
    _ = page.next(200ms)
    simulate(only: [], () => {
      reply = match loss {
        :demotion => prof.delete("/tas/tara")
        :logout => tara.post("/logout", "")
        :new_password => change_password(tara, "tara password", "another password")
        :reset => reset_password(prof, "tara", "another password")
      }

      expect reply.status() < 300 and join(cy).status() == 201
    })

    expect page.read_for(2s).is_empty() and page.wait_for_close(0s) is not none
  })
}

// Beside 1,000 students' streams, the library closed staff streams whose checks copied the queue.
test "a staff stream checks a full queue without a copy of its questions" {
  var state = State {}
  now = Moment.epoch()
  for i in 0..1_000 {
    queue.join(edit state, "student {i}", "\u{1F914}".repeat(500), now)
  }

  outline = tasks.isolated(tasks.Limits { memory: 64 << 10 }, () => outline_of(state, now))
  expect outline.ranks.size == 1_000
}
