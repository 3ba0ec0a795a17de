// Tests of handing a student back.
import tasks
import server/scenarios { OpenStream, anonymous, becomes_true, kill, move_clock, start, wait }
import ./clients {
  add_kiosk, arrive, as_kiosk, close_hours, end_call, end_hours, finish, hand_back, help_next, hire,
  instructor, join, listed, open_hours, positions, pull, set_course, sign_up, skip, standing_of,
  status_of, watch_place, watch_queue, with_server,
}

with scenarios

fn next_position(page: OpenStream) -> Int { page.next(200ms).int_at("position") }

test "a student who is handed back is just where they were, and the streams show it" {
  with_server(() => {
    tara = hire("tara")
    (ann, bo, _) = (arrive("ann"), arrive("bo"), arrive("cy"))
    (anns, bos) = (watch_place(ann), watch_place(bo))
    taras = watch_queue(tara)
    board = taras.next(200ms)
    expect next_position(anns) == 1 and next_position(bos) == 2

    call = pull(tara)
    expect anns.next(200ms).text_at("status") == "called" and next_position(bos) == 1
    expect taras.next(200ms).int_at("calls.size") == 1
    wait(10s)
    reply = hand_back(tara, call)
    expect reply.status() == 200 and reply.body == `{"outcome":"handed_back"}`
    expect next_position(anns) == 1 and next_position(bos) == 2
    expect taras.next(200ms).body == board.body and tara.get("/queue").body == board.body
    expect listed(tara) == ["ann", "bo", "cy"] and board.int_at("calls.size") == 0
    expect standing_of(ann) == "first_timer" and board.json_at("waiting.0.was_skipped") == "false"

    for ending in ["hand_back", "finish", "skip"] {
      expect end_call(tara, call, ending).status() == 404
    }
  })
}

test "students go back in the order that they came, and that outlasts a restart" {
  with_server(() => {
    tara = hire("tara")
    for name in ["ann", "bo", "cy", "di"] { _ = arrive(name) }
    (anns_call, bos_call, cys_call) = (pull(tara), pull(tara), pull(tara))
    expect finish(tara, bos_call).status() == 204
    _ = arrive("ed")
    for call in [cys_call, anns_call] { expect hand_back(tara, call).status() == 200 }
    expect listed(tara) == ["ann", "cy", "di", "ed"]
    kill()
    start([])
    expect listed(tara) == ["ann", "cy", "di", "ed"]
  })
}

test "a regular goes back behind a newcomer, and their time in the call counts as waiting" {
  with_server(() => {
    tara = hire("tara")
    began = Clock.monotonic()
    expect set_course(instructor(), 5).status() == 200
    ann = arrive("ann")
    _ = help_next(tara)
    wait(1m)
    _ = join(ann)
    call = pull(tara)
    wait(1m)
    _ = arrive("bo")
    wait(1m)
    _ = hand_back(tara, call)
    expect listed(tara) == ["bo", "ann"] and standing_of(ann) == "returning"

    page = watch_place(ann)
    expect next_position(page) == 2
    expect page.read_for(began + 6m - Clock.monotonic()).is_empty()
    place = page.next(2s)
    expect place.text_at("standing") == "overdue" and place.int_at("position") == 1
  })
}

test "a hand-back isn't help or a missed call, and doesn't make up for one" {
  with_server(() => {
    tara = hire("tara")
    ann = arrive("ann")
    for _ in 0..3 {
      expect hand_back(tara, pull(tara)).text_at("outcome") == "handed_back"
    }

    expect skip(tara, pull(tara)).text_at("outcome") == "sent_back"
    expect hand_back(tara, pull(tara)).text_at("outcome") == "handed_back"
    expect ann.get("/queue/me").json_at("was_skipped") == "true"
    expect skip(tara, pull(tara)).text_at("outcome") == "removed"
    expect join(ann).text_at("standing") == "first_timer"
  })
}

test "only those who may skip a call hand it back, and only within its hour" {
  with_server(() => {
    tara = hire("tara")
    (kiosk, other) = (as_kiosk(add_kiosk("Room 1")), as_kiosk(add_kiosk("Room 2")))
    (ann, bo) = (arrive("ann"), sign_up("bo"))
    call = pull(kiosk)
    statuses = [anonymous(), ann, bo, other, kiosk].map(it => hand_back(it, call).status())
    expect statuses == [401, 403, 403, 404, 200]

    late = pull(tara)
    move_clock(each(60m, 61m))
    expect hand_back(tara, late).status() == 404
    expect becomes_true(5s, () => status_of(ann) == "not_in_queue")
  })
}

test "a call that's open through an hour's outage counts as help, and can't be handed back" {
  with_server(() => {
    (tara, ann, bo) = (hire("tara"), arrive("ann"), arrive("bo"))
    call = pull(tara)
    kill()
    wait(61m)
    start([])
    expect hand_back(tara, call).status() == 404
    expect join(ann).status() == 201 and positions([bo, ann]) == [1, 2]
    expect standing_of(bo) == "overdue" and standing_of(ann) == "returning"
  })
}

test "a closed queue doesn't stop a hand-back" {
  with_server(() => {
    tara = hire("tara")
    (ann, bo) = (arrive("ann"), arrive("bo"))
    call = pull(tara)
    _ = close_hours(tara)
    expect hand_back(tara, call).text_at("outcome") == "handed_back"
    expect positions([ann, bo]) == [1, 2]
  })
}

test "while the hours are ended a hand-back sends a student home, even one who has missed a call" {
  with_server(() => {
    tara = hire("tara")
    ann = arrive("ann")
    if each(false, true) { _ = skip(tara, pull(tara)) }
    call = pull(tara)
    _ = end_hours(tara)
    reply = hand_back(tara, call)
    expect reply.status() == 200 and reply.body == `{"outcome":"sent_home"}`
    expect ann.get("/queue/me").body
      == `{"status":"not_in_queue","reason":"hours_ended","hours":"ended"}`
    _ = open_hours(tara)
    expect join(ann).text_at("standing") == "first_timer"
  })
}

test "a student whose call outlasted the hours isn't handed back into the next ones" {
  with_server(() => {
    tara = hire("tara")
    (ann, bo) = (arrive("ann"), arrive("bo"))
    call = pull(tara)
    _ = end_hours(tara)
    _ = open_hours(tara)
    _ = join(bo)
    kill()
    start([])
    expect hand_back(tara, call).text_at("outcome") == "sent_home"
    expect ann.get("/queue/me").body
      == `{"status":"not_in_queue","reason":"hours_ended","hours":"open"}`
    expect join(ann).text_at("standing") == "first_timer"

    // Visits that began in these hours are handed back as usual, whatever closes and opens.
    calls = [pull(tara), pull(tara)]
    _ = close_hours(tara)
    _ = open_hours(tara)
    for it in calls {
      expect hand_back(tara, it).text_at("outcome") == "handed_back"
    }

    expect listed(tara) == ["bo", "ann"]
  })
}

test "when two hand-backs, a skip and a finish race, just one of them ends the call" {
  with_server(() => {
    tara = hire("tara")
    (tom, ann, _) = (hire("tom"), arrive("ann"), arrive("bo"))
    call = pull(tara)
    tries = [(tara, "hand_back"), (tom, "hand_back"), (tara, "skip"), (tom, "finish")]
    statuses = simulate(only: [], () => {
      tasks.map_index(4, i => end_call(tries[i].0, call, tries[i].1).status())
    })

    expect statuses.count(it => it == 404) == 3
    match statuses {
      [_, _, 200, _] => expect listed(tara) == ["bo", "ann"]
      [_, _, _, 204] =>
        expect listed(tara) == ["bo"] and join(ann).text_at("standing") == "returning"
      else => expect statuses.has(200) and listed(tara) == ["ann", "bo"]
    }
  })
}

// This runs many times, with a crash, a power loss, a full disk or a failed sync at each write.
test "whatever fails, a student is still called or is back in their place" {
  with_server(() => {
    tara = hire("tara")
    _ = (arrive("ann"), arrive("bo"))
    (board, call) = (tara.get("/queue").body, pull(tara))
    reply = simulate(() => hand_back(tara, call))
    retry = hand_back(tara, call)
    if reply.end is :status(200) { expect retry.status() == 404 }
    expect tara.get("/queue").body == board
  })
}
