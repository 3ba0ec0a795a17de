// Tests of the order, of help and of the hours when the machine's clock is wrong. wait_clock.tests
// times what that costs a wait.
import server/scenarios { kill, move_clock, start, wait }
import ./clients {
  arrive, hand_back, help_next, hire, hours_of, instructor, join, listed, log_in, open_for,
  positions, pull, refusal, set_clock, set_course, sign_up, standing_of, with_server,
}

with scenarios

test "number 1 is pulled after the clock steps back across midnight" {
  with_server(() => {
    set_clock("2027-03-01T23:55:00Z")
    (tara, ann) = (hire("tara"), arrive("ann"))
    expect help_next(tara) == "ann" and join(ann).status() == 201
    bo = arrive("bo")
    wait(5m + 10s)
    expect positions([ann, bo]) == [1, 2]
    move_clock(-50s)
    wait(3s)
    expect positions([bo, ann]) == [1, 2] and listed(tara) == ["bo", "ann"]
    call = pull(tara)
    expect call.text_at("student") == "bo"
      and call.text_at("called_at").starts_with("2027-03-01T23:59")
    expect hand_back(tara, call).status() == 200

    wait(67s)
    expect positions([ann, bo]) == [1, 2] and standing_of(ann) == "first_timer"
    expect pull(tara).text_at("student") == "ann"
  })
}

// The two moments at which the order changes by itself.
type Turn = midnight | maximum_wait

type Tenths = Int where 1 <= it <= 25
type Seconds = Int where 1 <= it <= 70

type Meddling = pass(Tenths) | set_back(Seconds) | set_forward(Tenths) | unrelated_change | restart

// Ann is a regular, who passes Bo at the turn. That's about a second away when the meddling
// begins.
fn number_one_is_pulled(turn: Turn, meddlings: [Meddling]) {
  with_server(() => {
    expect set_course(instructor(), if turn == :midnight { 30 } else { 1 }).status() == 200
    (tara, ann) = (hire("tara"), arrive("ann"))
    if turn == :midnight { set_clock("2027-03-01T23:59:00Z") }
    expect help_next(tara) == "ann" and join(ann).status() == 201
    bo = arrive("bo")
    wait(59s)

    for meddling in meddlings {
      match meddling {
        :pass(tenths) => wait(100ms * tenths)
        :set_back(seconds) => move_clock(-1s * seconds)
        :set_forward(tenths) => move_clock(100ms * tenths)
        :unrelated_change => _ = log_in("bo")
        :restart => {
          kill()
          start([])
        }
      }

      (names, places, call) = (listed(tara), positions([ann, bo]), pull(tara))
      expect hand_back(tara, call).status() == 200

      // These requests take time too, so the turn may have come between them.
      if listed(tara) != names { continue }
      expect places == if names[0] == "ann" { [1, 2] } else { [2, 1] }
      expect call.text_at("student") == names[0]
    }
  })
}

test "whatever is done to the clock, the places, the list and the pull agree" (
  turn: Turn,
  rounds: [(Tenths, Meddling, Seconds); 3],
) {
  set_time_limit(120s)
  var meddlings = List<Meddling>()
  for (tenths, meddling, seconds) in rounds {
    meddlings.extend([:pass(tenths), meddling, :set_back(seconds)])
  }

  number_one_is_pulled(turn, meddlings)
}

test "they agree when the clock steps back just after the turn, before it's next saved" {
  number_one_is_pulled(each(Turn.all), [:pass(each(8..=15)), :unrelated_change, :set_back(50)])
}

test "today's help outlasts help on a wrong date" {
  error = each(24h, -24h)
  with_server(() => {
    (tara, ann, bo) = (hire("tara"), arrive("ann"), sign_up("bo"))
    expect help_next(tara) == "ann"
    move_clock(error)
    for student in [ann, bo] {
      expect join(student).text_at("standing") == "first_timer"
      _ = help_next(tara)
    }

    move_clock(-error)
    kill()
    start([])
    _ = (join(ann), join(bo))
    expect positions([bo, ann]) == [1, 2]
    expect standing_of(bo) == "first_timer" and standing_of(ann) == "returning"
  })
}

test "setting the clock forward counts as waiting, even once it's put right" {
  with_server(() => {
    ann = arrive("ann")
    move_clock(24h)
    wait(5s)
    move_clock(-24h)
    wait(5s)
    bo = arrive("bo")
    expect positions([ann, bo]) == [1, 2]
    expect standing_of(ann) == "overdue" and standing_of(bo) == "first_timer"
  })
}

test "after the clock is set back, a later arrival can't reach the maximum wait first" {
  with_server(() => {
    (tara, ann) = (hire("tara"), arrive("ann"))
    expect set_course(instructor(), 5).status() == 200
    expect help_next(tara) == "ann"
    _ = join(ann)
    move_clock(-2h)
    bo = arrive("bo")
    expect tara.get("/queue").text_at("waiting.0.waiting_since").starts_with("2027-03-01T07:00")
    kill()
    start([])

    move_clock(4m)
    expect positions([bo, ann]) == [1, 2]
    move_clock(1m)
    expect positions([ann, bo]) == [1, 2]
    expect standing_of(bo) == "overdue"
    expect pull(tara).text_at("called_at").starts_with("2027-03-01T07:05")
  })
}

test "help that was recorded while the clock was a week fast doesn't count days later" {
  with_server(() => {
    (tara, ann) = (hire("tara"), arrive("ann"))
    move_clock(24h * 7)
    expect help_next(tara) == "ann"
    move_clock(-24h * 7)  // The clock is put right,
    move_clock(24h * 3)   // and three days pass.
    expect join(ann).text_at("standing") == "first_timer"
    _ = arrive("bo")
    expect help_next(tara) == "ann"
  })
}

test "setting the clock back puts off a closing, but doesn't undo one" {
  with_server(() => {
    (tara, ann) = (hire("tara"), sign_up("ann"))
    _ = open_for(tara, 2)
    move_clock(-2m)
    wait(3m)
    expect hours_of(ann) == "open"
    wait(1m + 200ms)
    move_clock(-each(30s, 2h))
    expect hours_of(ann) == "closed" and refusal(join(ann)) == "409 queue_closed"
    kill()
    start([])
    expect hours_of(ann) == "closed"
  })
}
