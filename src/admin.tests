import server/scenarios { kill, start, wait }
import ./clients {
  arrive, help_next, hire, instructor, join, positions, pull, set_clock, sign_up, standing_of,
  with_server,
}

with scenarios

test "the instructor's settings outlast a crash" {
  with_server(() => {
    ann = sign_up("ann")
    expect ann.get("/course").body == `{"max_wait_minutes":30,"time_zone":"UTC"}`
    expect clients.set_course(instructor(), 10, "Europe/Paris").status() == 200
    kill()
    start([])
    expect ann.get("/course").body == `{"max_wait_minutes":10,"time_zone":"Europe/Paris"}`
  })
}

test "a setting that makes no sense is refused" {
  with_server(() => {
    prof = instructor()
    for minutes in [-1, 0, 1_441] { expect clients.set_course(prof, minutes).status() == 400 }
    expect clients.set_course(prof, 10, "Mars/Olympus").contains("unknown_time_zone")
    expect prof.get("/course").int_at("max_wait_minutes") == 30
  })
}

test "only the instructor sets up the course and chooses TAs" {
  with_server(() => {
    for client in [sign_up("ann"), hire("tara")] {
      expect clients.set_course(client, 1).status() == 403
      expect client.put("/tas/ann", "").status() == 403
      expect client.delete("/tas/tara").status() == 403
    }

    expect instructor().put("/tas/nobody", "").status() == 404
    expect instructor().delete("/tas/prof").status() == 403
  })
}

test "an account that's named by an email address can be made a TA, and a student again" {
  with_server(() => {
    tara = hire("tara@uni.edu")
    expect tara.get("/queue").status() == 200
    expect instructor().delete("/tas/tara@uni.edu").status() == 204
    expect tara.get("/queue").status() == 403
  })
}

test "a change of time zone changes who was helped today, and changing it back undoes that" {
  with_server(() => {
    (tara, ann) = (hire("tara"), arrive("ann"))
    expect help_next(tara) == "ann"
    set_clock("2027-03-01T11:00:00Z")
    expect join(ann).status() == 201
    bo = arrive("bo")
    expect positions([bo, ann]) == [1, 2] and standing_of(ann) == "returning"

    // There she was helped at 23:00, and it's now 01:00.
    expect clients.set_course(instructor(), 30, "Pacific/Honolulu").status() == 200
    expect positions([ann, bo]) == [1, 2] and standing_of(ann) == "first_timer"

    expect clients.set_course(instructor(), 30, "UTC").status() == 200
    expect positions([bo, ann]) == [1, 2] and standing_of(ann) == "returning"
    expect pull(tara).text_at("student") == "bo"
  })
}

test "raising the maximum wait puts an overdue student back, and lowering it undoes that" {
  with_server(() => {
    (tara, ann) = (hire("tara"), arrive("ann"))
    expect help_next(tara) == "ann" and join(ann).status() == 201
    wait(31m)
    bo = arrive("bo")
    expect positions([ann, bo]) == [1, 2] and standing_of(ann) == "overdue"

    expect clients.set_course(instructor(), 1_440).status() == 200
    expect positions([bo, ann]) == [1, 2] and standing_of(ann) == "returning"

    expect clients.set_course(instructor(), 30).status() == 200
    expect standing_of(ann) == "overdue" and pull(tara).text_at("student") == "ann"
  })
}
