// Tests of what setting the machine's clock back does to those who are waiting. Time passes here by
// `wait`, since `move_clock` only changes the date.
import server/scenarios {
  TestClient, kill, move_clock, power_loss, send_sigterm, set_disk_fault, start, wait,
}
import ./clients {
  arrive, hand_back, help_next, hire, instructor, join, leave, log_in, positions, pull, set_course,
  standing_of, with_server,
}

with scenarios

// Returns Tara, and Ann, who has just joined as a returning student.
fn ann_returns(max_wait_minutes: Int) -> (TestClient, TestClient) {
  (tara, ann) = (hire("tara"), arrive("ann"))
  expect set_course(instructor(), max_wait_minutes).status() == 200
  expect help_next(tara) == "ann"
  expect join(ann).text_at("standing") == "returning"
  (tara, ann)
}

test "a student past the maximum wait isn't overtaken when the clock goes back" {
  with_server(() => {
    (tara, ann) = ann_returns(5)
    wait(6m)
    expect standing_of(ann) == "overdue"
    move_clock(-3m)
    bo = arrive("bo")
    expect positions([ann, bo]) == [1, 2] and standing_of(ann) == "overdue"
    expect pull(tara).text_at("student") == "ann"
  })
}

test "a wait outlasts the clock going back while the server is stopped" {
  with_server(() => {
    (_, ann) = ann_returns(5)
    wait(6m)
    kill()
    move_clock(-2h)
    start([])
    bo = arrive("bo")
    expect positions([ann, bo]) == [1, 2] and standing_of(ann) == "overdue"
  })
}

test "waits go on growing after the clock goes back, though nobody joins" {
  with_server(() => {
    (_, ann) = ann_returns(5)
    bo = arrive("bo")
    wait(4m)
    move_clock(-2h)
    expect positions([bo, ann]) == [1, 2]
    wait(75s)
    expect positions([ann, bo]) == [1, 2]
    expect standing_of(ann) == "overdue" and standing_of(bo) == "overdue"
  })
}

test "time in a call outlasts the clock going back, though nobody else is waiting" {
  with_server(() => {
    (tara, ann) = ann_returns(5)
    call = pull(tara)
    wait(5m + 10s)
    is_stopped = each(false, true)
    if is_stopped { kill() }
    move_clock(-3m)
    if is_stopped { start([]) }
    bo = arrive("bo")
    expect hand_back(tara, call).status() == 200
    expect positions([ann, bo]) == [1, 2] and standing_of(ann) == "overdue"
  })
}

type Seconds = Int where 1 <= it <= 25
type Stop = crash | power_cut | shutdown

// A change's own time stands still through a step back of up to a minute, and follows a larger one.
table StepBack   | size: Duration {
  slight         | 3s
  under_a_minute | 55s
  over_a_minute  | 65s
  hours          | 2h
  years          | 24h * 800
}

type Event =
  | pass(Seconds)
  | arrival
  | set_back(StepBack)
  | set_back_while_stopped(StepBack, Stop, Seconds)

// Returns the most that this may cost those who are waiting.
fn happen(event: Event, newcomer: Str) -> Duration {
  match event {
    :pass(seconds) => {
      wait(1s * seconds)
      0s
    }
    :arrival => {
      _ = arrive(newcomer)
      0s
    }
    :set_back(step) => {
      move_clock(-step.size)
      10s
    }
    :set_back_while_stopped(step, stop, seconds) => {
      match stop {
        :crash => kill()
        :power_cut => power_loss()
        :shutdown => send_sigterm()
      }

      wait(1s * seconds)
      move_clock(-step.size)
      start([])
      10s + 1s * seconds
    }
  }
}

// This times Ann's wait by the steady clock, which is never set.
fn reaches_the_maximum_on_time(before_joining: [Event], while_waiting: [Event]) {
  with_server(() => {
    _ = leave(ann_returns(3).1)
    for i, event in before_joining { _ = happen(event, "early{i}") }

    // A session ends if the clock goes back far enough, so these log in each time.
    tara = log_in("tara")
    for _ in 0..tara.get("/queue").int_at("waiting.size") { _ = help_next(tara) }
    expect join(log_in("ann")).status() == 201
    joined = Clock.monotonic()

    var may_lose = 0s
    for i, event in while_waiting { may_lose += happen(event, "late{i}") }

    wait(joined + 3m - 5s - Clock.monotonic())
    expect standing_of(log_in("ann")) != "overdue"
    wait(joined + 3m + may_lose - Clock.monotonic())
    _ = arrive("bo")
    expect standing_of(log_in("ann")) == "overdue" and help_next(log_in("tara")) == "ann"
  })
}

test "one step back of any size costs a wait 10 seconds at most" {
  step = each(StepBack.all)
  event = each(Event.set_back(step), :set_back_while_stopped(step, each(Stop.all), 1))
  reaches_the_maximum_on_time([], [:pass(25), :pass(25), :pass(25), event])
}

test "whenever the clock goes back, a wait loses at most 10 seconds each time, and gains nothing" (
  before_joining: [Event; 2],
  while_waiting: [Event; 6],
) {
  set_time_limit(120s)
  reaches_the_maximum_on_time(before_joining, while_waiting)
}

test "joining just after a small step back costs nothing" {
  reaches_the_maximum_on_time([:set_back(:under_a_minute), :arrival], [:arrival])
}

test "nor does joining after a larger step that lands within a minute of the last change" {
  reaches_the_maximum_on_time([:pass(5), :set_back(:over_a_minute)], [:arrival])
}

test "a step back before a student joins doesn't let a newcomer overtake them" {
  with_server(() => {
    (tara, ann) = (hire("tara"), arrive("ann"))
    expect set_course(instructor(), 3).status() == 200 and help_next(tara) == "ann"
    move_clock(-55s)
    _ = arrive("cy")
    expect help_next(tara) == "cy" and join(ann).status() == 201
    joined = Clock.monotonic()
    _ = arrive("di")

    wait(joined + 2m + 55s - Clock.monotonic())
    expect standing_of(ann) == "returning"
    wait(joined + 3m - Clock.monotonic())
    _ = arrive("bo")
    expect standing_of(ann) == "overdue" and pull(tara).text_at("student") == "ann"
  })
}

test "steps back that keep coming don't hold a wait still" {
  with_server(() => {
    (_, ann) = ann_returns(1)
    for _ in 0..70 {
      wait(1s)
      move_clock(-1s)
    }

    expect standing_of(ann) == "overdue"
  })
}

test "time that passes while the disk is full is made up, even if the clock goes back" {
  with_server(() => {
    (_, ann) = ann_returns(1)
    wait(5s)
    set_disk_fault(:full)
    wait(1m)
    move_clock(-2h)
    set_disk_fault(:ok)
    wait(3s)
    expect standing_of(ann) == "overdue"
  })
}

test "while the clock is left alone, a wait keeps the time that it began" {
  with_server(() => {
    (tara, _) = ann_returns(30)
    board = tara.get("/queue").body
    wait(5m)
    expect tara.get("/queue").body == board
  })
}
