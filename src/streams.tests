// Tests of the stream that keeps a student's page up to date.
import server/scenarios { OpenStream, anonymous, send_sigterm, start, wait }
import ./clients {
  arrive, help_next, hire, instructor, join, leave, pull, set_course, sign_up, skip, watch_place,
  with_server,
}

with scenarios

// Reads the next event, as in "2 of 3". It has to come sooner than a heartbeat would bring it.
fn next_place(page: OpenStream, timeout: Duration = 200ms) -> Text {
  event = page.next(timeout)
  expect event.header("event") == "place"
  if event.text_at("status") != "waiting" { return event.text_at("status") }
  "{event.int_at("position")} of {event.int_at("queue_length")}"
}

test "an open page follows the queue as others join, leave and are seen" {
  with_server(() => {
    (tara, _, bo, cy) = (hire("tara"), arrive("ann"), arrive("bo"), sign_up("cy"))
    page = watch_place(cy)
    expect next_place(page) == "not_in_queue"
    _ = join(cy)
    expect next_place(page) == "3 of 3"
    _ = arrive("di")
    expect next_place(page) == "3 of 4"
    _ = leave(bo)
    expect next_place(page) == "2 of 3"
    _ = help_next(tara)
    expect next_place(page) == "1 of 2"
    call = pull(tara)
    expect next_place(page) == "called"
    _ = skip(tara, call)
    expect next_place(page) == "2 of 2"
    expect page.read_for(10s).is_empty()

    // A stream that has been quiet is woken just as quickly.
    _ = help_next(tara)
    expect next_place(page) == "1 of 1"
  })
}

test "open pages show a student reaching the maximum wait, though nothing is saved" {
  with_server(() => {
    (tara, ann) = (hire("tara"), arrive("ann"))
    _ = set_course(instructor(), 1)
    _ = help_next(tara)
    _ = join(ann)
    wait(30s)
    bo = arrive("bo")
    (anns, bos) = (watch_place(ann), watch_place(bo))
    expect next_place(anns) == "2 of 2" and next_place(bos) == "1 of 2"
    expect anns.read_for(29s).is_empty()
    expect next_place(anns, 2s) == "1 of 2" and next_place(bos, 1s) == "2 of 2"
  })
}

test "an open page follows a change to the maximum wait" {
  with_server(() => {
    page = watch_place(arrive("ann"))
    expect page.next(1s).text_at("standing") == "first_timer"
    wait(61s)
    _ = set_course(instructor(), 1)
    expect page.next(200ms).text_at("standing") == "overdue"
  })
}

test "a stream is only for someone who is signed in" {
  with_server(() => {
    expect watch_place(anonymous()).response.status() == 401
    ann = arrive("ann")
    page = watch_place(ann)
    expect next_place(page) == "1 of 1"
    _ = ann.post("/logout", "")
    expect page.wait_for_close(2s) is not none
  })
}

test "an account may have ten streams open, of both kinds together" {
  with_server(() => {
    (tara, ann) = (hire("tara"), sign_up("ann"))
    paths = ["/queue/me/events", "/queue/events"]
    pages = List.filled_by(10, i => tara.stream(paths[i / 5]))
    for page in pages { expect page.response.status() == 200 }
    for path in paths { expect tara.stream(path).response.status() == 429 }
    expect watch_place(ann).response.status() == 200

    pages[each(0, 9)].close()
    wait(5s)
    expect tara.stream(paths[each(0, 1)]).response.status() == 200
  })
}

test "streams finish at shutdown, and show the same places after a restart" {
  with_server(() => {
    students = [arrive("ann"), arrive("bo")]
    pages = students.map(student => watch_place(student))
    send_sigterm()
    for page in pages { expect page.wait_for_close(1s) == 1000 }
    start([])
    expect students.map(student => next_place(watch_place(student))) == ["1 of 2", "2 of 2"]
  })
}
