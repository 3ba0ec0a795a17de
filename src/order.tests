const noon = Moment.epoch() + 12h
const today = Day { began: Moment.epoch(), ends: Moment.epoch() + 24h }
const at_noon = Terms { wait_clock_time: noon, today, max_wait: 30m }

fn waiter(name: Str, ticket: Int, waited: Duration, helped_at: Moment? = none) -> Waiter {
  earlier = helped_at.map(at => helps.with_another(none, at))
  (name, Visit { question: "Why?", ticket, waiting_since: noon - waited, helps: earlier })
}

fn names(waiters: [Waiter]) -> Text { line_up(waiters, at_noon).map(it => it.0).join(" ") }

expect names([]) == ""

test "the overdue go first, then first-timers, then those who were helped today" {
  earlier = noon - 2h
  waiters = [
    waiter("new2", 5, 1m),
    waiter("back2", 4, 5m, earlier),
    waiter("late2", 1, 31m),
    waiter("new1", 3, 10m),
    waiter("late1", 0, 40m, earlier),
    waiter("back1", 2, 20m, earlier),
  ]

  expect names(waiters) == "late1 late2 new1 new2 back1 back2"
}

test "a wait of exactly the maximum is overdue" {
  newcomer = waiter("new", 1, 0s)
  expect names([waiter("back", 0, 30m - 1us, noon - 1h), newcomer]) == "new back"
  expect names([waiter("back", 0, 30m, noon - 1h), newcomer]) == "back new"
}

test "help before midnight doesn't count today" {
  newcomer = waiter("new", 1, 0s)
  expect names([waiter("back", 0, 1m, Moment.epoch() - 1us), newcomer]) == "back new"
  expect names([waiter("back", 0, 1m, Moment.epoch()), newcomer]) == "new back"
}

test "help that's dated tomorrow doesn't count today" {
  newcomer = waiter("new", 1, 0s)
  expect names([waiter("back", 0, 1m, today.ends - 1us), newcomer]) == "new back"
  expect names([waiter("back", 0, 1m, today.ends), newcomer]) == "back new"
}

test "arrival settles a tie, and a clock that was set back" {
  expect names([waiter("ann", 1, 5m), waiter("bo", 0, 5m)]) == "bo ann"
  expect names([waiter("ann", 1, 5m), waiter("bo", 0, -1h)]) == "bo ann"
}
