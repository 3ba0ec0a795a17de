import tasks
import server/scenarios { becomes_true, consistently, move_clock }
import ./clients {
  arrive, finish, help_next, hire, instructor, join, leave, positions, pull, refusal, set_clock,
  set_course, skip, standing_of, status_of, with_server,
}

with scenarios

test "a TA pulls the first student, who is told whom to see" {
  with_server(() => {
    (tara, ann, bo) = (hire("tara"), arrive("ann"), arrive("bo"))
    call = pull(tara)
    expect call.text_at("student") == "ann" and call.text_at("question") == "A question from ann"
    expect ann.get("/queue/me").text_at("called_by") == "tara"

    board = tara.get("/queue")
    expect board.int_at("waiting.size") == 1 and board.int_at("waiting.0.position") == 1
    expect board.text_at("waiting.0.student") == "bo" and board.json_at("calls.0") == call.body

    expect finish(tara, call).status() == 204
    expect finish(tara, call).status() == 404
    expect status_of(ann) == "not_in_queue" and positions([bo]) == [1]
    expect help_next(tara) == "bo"
    expect pull(tara).status() == 409
  })
}

test "a regular waits behind newcomers, until they reach the maximum wait" {
  with_server(() => {
    (tara, ann) = (hire("tara"), arrive("ann"))
    expect set_course(instructor(), 5).status() == 200
    expect help_next(tara) == "ann"
    expect join(ann).text_at("standing") == "returning"
    move_clock(4m)
    (bo, cy) = (arrive("bo"), arrive("cy"))
    expect positions([bo, cy, ann]) == [1, 2, 3]
    expect help_next(tara) == "bo"
    move_clock(1m)
    expect positions([ann, cy]) == [1, 2]
    expect help_next(tara) == "ann"
  })
}

test "everyone is a first-timer again after the course's midnight" {
  with_server(() => {
    set_clock("2027-02-28T23:01:00-10:00")
    (tara, ann) = (hire("tara"), arrive("ann"))
    expect set_course(instructor(), 120, "Pacific/Honolulu").status() == 200
    expect help_next(tara) == "ann"
    _ = join(ann)
    bo = arrive("bo")
    expect positions([bo, ann]) == [1, 2]
    move_clock(1h)
    expect positions([ann, bo]) == [1, 2]
  })
}

type Ending = finished | left | joined_again | lapsed

test "a call that spans midnight counts as yesterday's help, however it ends" {
  ending = each(Ending.finished, :left, :joined_again, :lapsed)
  with_server(() => {
    (tara, ann) = (hire("tara"), arrive("ann"))
    expect set_course(instructor(), 120, "Pacific/Honolulu").status() == 200
    set_clock("2027-02-28T23:55:00-10:00")
    call = pull(tara)
    move_clock(10m)
    match ending {
      :finished => expect finish(tara, call).status() == 204
      :left => expect leave(ann).status() == 204
      :joined_again => {}
      :lapsed => {
        move_clock(50m)
        expect becomes_true(5s, () => status_of(ann) == "not_in_queue")
      }
    }

    expect join(ann).text_at("standing") == "first_timer"
    expect help_next(tara) == "ann"
    expect join(ann).text_at("standing") == "returning"
  })
}

test "a regular who is called before midnight and skipped after it is a first-timer" {
  with_server(() => {
    (tara, ann) = (hire("tara"), arrive("ann"))
    expect set_course(instructor(), 120, "Pacific/Honolulu").status() == 200
    set_clock("2027-02-28T23:55:00-10:00")
    _ = help_next(tara)
    expect join(ann).text_at("standing") == "returning"
    call = pull(tara)
    move_clock(10m)
    expect skip(tara, call).text_at("outcome") == "sent_back"
    expect standing_of(ann) == "first_timer"
  })
}

test "a student who is called can't hide the help by leaving or joining again" {
  with_server(() => {
    (tara, ann, bo) = (hire("tara"), arrive("ann"), arrive("bo"))
    for _ in 0..2 { _ = pull(tara) }
    expect leave(ann).status() == 204
    for student in [ann, bo] { expect join(student).text_at("standing") == "returning" }
    expect tara.get("/queue").int_at("calls.size") == 0
  })
}

test "TAs who pull at once get different students" {
  with_server(() => {
    tas = [hire("tara"), hire("tom"), hire("tess")]
    _ = (arrive("ann"), arrive("bo"))
    replies = simulate(only: [], () => tasks.map_index(3, i => pull(tas[i])))
    pulled = replies.filter(reply => reply.status() == 201).map(reply => reply.text_at("student"))
    expect pulled.sorted() == ["ann", "bo"]
  })
}

test "a pull's key is remembered for a day from when it first works" {
  with_server(() => {
    tara = hire("tara").with_header("idempotency-key", "k")
    expect refusal(pull(tara)) == "409 queue_empty"
    (_, bo) = (arrive("ann"), arrive("bo"))
    call = pull(tara)
    expect call.status() == 201 and call.text_at("student") == "ann"
    move_clock(23h)
    expect pull(tara).body == call.body and status_of(bo) == "waiting"
    move_clock(2h)
    expect pull(tara).text_at("student") == "bo"
  })
}

test "a student or a former TA can't see the queue or pull from it" {
  with_server(() => {
    (tara, ann) = (hire("tara").with_header("idempotency-key", "k"), arrive("ann"))
    call = pull(tara)
    expect instructor().delete("/tas/tara").status() == 204
    for client in [ann, tara] {
      expect client.get("/queue").status() == 403
      expect pull(client).status() == 403
      expect finish(client, call).status() == 403
      expect skip(client, call).status() == 403
    }
  })
}

test "a skipped student goes to the back once, and a second skip removes them" {
  with_server(() => {
    (tara, ann, bo) = (hire("tara"), arrive("ann"), arrive("bo"))
    move_clock(1h)
    first_call = pull(tara)
    expect skip(tara, first_call).text_at("outcome") == "sent_back"
    expect positions([bo, ann]) == [1, 2]
    place = ann.get("/queue/me")
    expect place.text_at("standing") == "first_timer" and place.json_at("was_skipped") == "true"
    expect place.text_at("question") == "A question from ann"

    expect help_next(tara) == "bo"
    second_call = pull(tara)

    // Repeating the first skip doesn't use up her second call.
    expect skip(tara, first_call).status() == 404
    expect skip(tara, second_call).text_at("outcome") == "removed"
    expect status_of(ann) == "not_in_queue"

    // She was never helped, and a new visit has a new second chance.
    expect join(ann).text_at("standing") == "first_timer"
    expect skip(tara, pull(tara)).text_at("outcome") == "sent_back"
  })
}

test "a skip doesn't erase the help that a student had earlier" {
  with_server(() => {
    (tara, ann) = (hire("tara"), arrive("ann"))
    _ = help_next(tara)
    _ = join(ann)
    _ = skip(tara, pull(tara))
    expect standing_of(ann) == "returning"
  })
}

test "when two TAs skip the same call at once, it counts as one skip" {
  with_server(() => {
    (tas, ann) = ([hire("tara"), hire("tom")], arrive("ann"))
    call = pull(tas[0])
    statuses = simulate(only: [], () => tasks.map_index(2, i => skip(tas[i], call).status()))
    expect statuses.sorted() == [200, 404] and positions([ann]) == [1]
  })
}

test "a call that's forgotten ends after an hour, and counts as help" {
  with_server(() => {
    (tara, ann) = (hire("tara"), arrive("ann"))
    _ = pull(tara)
    move_clock(59m)
    expect consistently(5s, () => status_of(ann) == "called")
    move_clock(1m)
    expect becomes_true(5s, () => status_of(ann) == "not_in_queue")
    expect join(ann).text_at("standing") == "returning"
  })
}

test "a call can't be skipped after an hour, even before the job has ended it" {
  with_server(() => {
    (tara, ann) = (hire("tara"), arrive("ann"))
    call = pull(tara)
    move_clock(1h)
    expect skip(tara, call).status() == 404
    expect join(ann).text_at("standing") == "returning"
  })
}

// This runs many times, with a crash, a power loss, a full disk or a failed sync at each write.
test "whatever fails, a pull that's retried takes one student, and nobody is lost" {
  with_server(() => {
    (tara, _, _, cy) = (hire("tara"), arrive("ann"), arrive("bo"), arrive("cy"))
    attempts = ["a", "b"].map(key => tara.with_header("idempotency-key", key))
    replies = simulate(() => tasks.map_index(2, i => pull(attempts[i])))

    retries = attempts.map(attempt => pull(attempt))
    for i, reply in replies {
      if reply.end is :status(201) { expect retries[i].body == reply.body }
    }

    expect retries.map(reply => reply.text_at("student")).sorted() == ["ann", "bo"]
    expect positions([cy]) == [1] and tara.get("/queue").int_at("calls.size") == 2
  })
}
