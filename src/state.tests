// These tests break each rule in `State.rules` on purpose. The routes never do, so nothing else
// would notice if a rule were weakened or removed.

const tara = visit.Puller { id: "tara", name: "tara" }
const called_at = Moment.epoch() + 5m
const now = Moment.epoch() + 10m

const open = Hours { phase: :open }
const closed = Hours { phase: :closed }
const ended = Hours { phase: :ended }
const closes_now = Hours { phase: :open, closes_at: now }

// Returns the rule that stops `user_id` from making this edit, or none if it's allowed. It starts
// from a State in which Ann and then Fay are waiting, and Di and Ed have been called. Ed has been
// skipped once, and Gus twice.
fn broken_rule(
  user_id: Str,
  role: Int = roles.student,
  at: Moment = now,
  hours: Hours = open,
  first_ticket: Int = 0,
  make_edit: fn(edit State),
) -> Text? {
  var before = State { next_ticket: 4, hours, first_ticket }
  skipped = Visit { ..visit_with(1), was_skipped: true }
  before.calls.put("di", Call { id: "d", visit: visit_with(0), by: tara, at: called_at })
  before.calls.put("ed", Call { id: "e", visit: skipped, by: tara, at: called_at })
  before.waiting.put("ann", visit_with(2))
  before.waiting.put("fay", visit_with(3))
  before.reasons.put("gus", :missed_calls)
  var after = copy before, tx = saved_state.fake_tx(user_id, at, role)
  make_edit(edit after)
  saved_state.run_rules(before, after, edit tx)
  tx.broken_rule.map(e => "{e.text()}")
}

fn broken_by_ta(
  at: Moment = now,
  hours: Hours = open,
  first_ticket: Int = 0,
  make_edit: fn(edit State),
) -> Text? {
  broken_rule("tara", roles.ta, at, hours, first_ticket, make_edit)
}

fn visit_with(ticket: Int) -> Visit {
  Visit { question: "Why?", ticket, waiting_since: Moment.epoch() }
}

test "a student can change only their own place" {
  rule = "a student can change only their own place"
  expect broken_rule("ann", state => state.waiting.remove("ann")) is none
  expect broken_rule("bo", state => state.waiting.remove("ann")) == rule
  expect broken_rule("bo", state => state.waiting.put("cy", visit_with(4))) == rule
}

test "only the instructor changes the course" {
  rule = "only the instructor changes the course"
  expect broken_rule("ann", state => state.course.max_wait_minutes = 1) == rule
  expect broken_by_ta(state => state.code_hash = [0; 32]) == rule
  expect broken_rule("prof", roles.instructor, state => state.code_hash = [0; 32]) is none
}

fn call_ann(edit state: State) {
  state.calls.put("ann", Call { id: "c", visit: visit_with(2), by: tara, at: now })
}

test "a wait ends only by leaving, a call or the hours' end" {
  rule = "a wait ends only by leaving, a call or the hours' end"
  expect broken_by_ta(state => state.waiting.remove("ann")) == rule
  expect broken_by_ta(hours: closed, state => state.waiting.clear()) == rule
  expect broken_rule("key:1", hours: ended, state => state.waiting.clear()) == rule
  expect broken_by_ta(state => send_home(edit state)) is none
  expect broken_by_ta(state => {
    state.waiting.remove("ann")
    call_ann(edit state)
  }) is none
}

test "nobody is both waiting and called" {
  rule = "nobody is both waiting and called"
  expect broken_by_ta(state => call_ann(edit state)) == rule
}

test "a wait starts with a new ticket, and is never edited" {
  rule = "a wait starts with a new ticket, and is never edited"
  expect broken_rule("bo", state => add_wait(edit state, "bo")) is none
  expect broken_rule("bo", state => state.waiting.put("bo", visit_with(0))) == rule
  expect broken_rule("bo", state => state.waiting.put("bo", visit_with(4))) == rule
  expect broken_rule("bo", state => state.next_ticket = 0) == rule
  expect broken_rule("ann", state => _ = state.waiting.update("ann", it => it.waiting_since -= 1h))
    == rule
}

fn only(at: Moment) -> Helps { with_another(none, at) }

fn finish_di(edit state: State) {
  state.calls.remove("di")
  state.helps.put("di", only(called_at))
}

test "only a call that ends is recorded as help" {
  rule = "only a call that ends is recorded as help"
  expect broken_by_ta(state => finish_di(edit state)) is none
  expect broken_by_ta(state => state.helps.put("bo", only(now))) == rule
  expect broken_by_ta(state => state.helps.put("di", only(called_at))) == rule
  expect broken_by_ta(state => {
    finish_di(edit state)
    state.helps.put("di", only(now))
  }) == rule
}

test "new help is added to a student's earlier help, and never replaces it" {
  var before = State {}, tx = saved_state.fake_tx("tara", now, roles.ta)
  earlier = only(called_at + each(-24h, 24h))
  before.helps.put("di", earlier)
  visit = Visit { ..visit_with(0), helps: earlier }
  before.calls.put("di", Call { id: "d", visit, by: tara, at: called_at })
  var after = copy before
  finish_di(edit after)
  saved_state.run_rules(before, after, edit tx)
  expect tx.broken_rule.map(e => "{e.text()}") == "only a call that ends is recorded as help"
}

fn add_wait(edit state: State, student: Str, helps: Helps? = none) {
  state.waiting.put(student, Visit {
    question: "Why?",
    ticket: state.next_ticket,
    waiting_since: now,
    helps,
  })

  state.next_ticket += 1
  state.wait_clock.latest = now
}

test "a visit has its student's helps" {
  rule = "a visit has its student's helps"
  expect broken_rule("bo", state => add_wait(edit state, "bo", only(called_at))) == rule
  expect broken_rule("di", state => {
    finish_di(edit state)
    add_wait(edit state, "di")
  }) == rule

  expect broken_rule("di", state => {
    finish_di(edit state)
    add_wait(edit state, "di", only(called_at))
  }) is none
}

fn move_to_call(edit state: State, student: Str, at: Moment = now) {
  visit = state.waiting.get(student) else panic("they're waiting")
  state.waiting.remove(student)
  state.calls.put(student, Call { id: "c", visit, by: tara, at })
}

test "a call is for whoever is first in line, and is never edited" {
  rule = "a call is for whoever is first in line, and is never edited"
  expect broken_by_ta(state => move_to_call(edit state, "ann")) is none
  expect broken_by_ta(state => move_to_call(edit state, "fay")) == rule
  expect broken_by_ta(state => move_to_call(edit state, "ann", now - 1m)) is none
  for at in [now - 24h, now - 1m - 1ms, now + 1ms] {
    expect broken_by_ta(state => move_to_call(edit state, "ann", at)) == rule
  }

  expect broken_by_ta(state => state.calls.put("bo", Call {
    id: "c",
    visit: visit_with(2),
    by: tara,
    at: now,
  })) == rule

  expect broken_by_ta(state => _ = state.calls.update("ed", it => it.visit.was_skipped = false))
    == rule
  expect broken_by_ta(state => {
    move_to_call(edit state, "ann")
    _ = state.calls.update("ann", it => it.visit.was_skipped = true)
  }) == rule
}

fn send_back(edit state: State, student: Str) {
  state.calls.remove(student)
  add_wait(edit state, student)
  _ = state.waiting.update(student, it => it.was_skipped = true)
}

test "a wait starts only by joining, or by a visit's first skip" {
  rule = "a wait starts only by joining, or by a visit's first skip"
  expect broken_by_ta(state => send_back(edit state, "di")) is none
  expect broken_by_ta(state => send_back(edit state, "ed")) == rule
  expect broken_by_ta(state => send_back(edit state, "bo")) == rule
  expect broken_by_ta(state => add_wait(edit state, "bo")) == rule

  // Leaving the mark off would give Di a second chance.
  expect broken_by_ta(state => {
    state.calls.remove("di")
    add_wait(edit state, "di")
  }) == rule

  expect broken_by_ta(state => {
    send_back(edit state, "di")
    _ = state.waiting.update("di", it => it.question = "Something else")
  }) == rule
}

test "a call ends as help, a skip or a hand-back, and loses nobody" {
  rule = "a call ends as help, a skip or a hand-back, and loses nobody"
  expect broken_by_ta(state => state.calls.remove("ed")) is none
  expect broken_by_ta(state => state.calls.remove("di")) == rule
  expect broken_by_ta(state => {
    finish_di(edit state)
    send_back(edit state, "di")
  }) == rule

  // Di can't hide her help by joining again, even if she's a TA herself.
  expect broken_rule("di", roles.ta, state => {
    state.calls.remove("di")
    add_wait(edit state, "di")
  }) == rule
}

test "only a TA or a kiosk skips a call or hands it back" {
  rule = "only a TA or a kiosk skips a call or hands it back"
  expect broken_rule("di", state => send_back(edit state, "di")) == rule
  expect broken_rule("ed", state => state.calls.remove("ed")) == rule
  expect broken_rule("di", state => {
    state.calls.remove("di")
    add_wait(edit state, "di")
  }) == rule
}

test "the wait clock never runs back, and a caller adds a minute at most" {
  rule = "the wait clock never runs back, and a caller adds a minute at most"
  expect broken_by_ta(state => state.wait_clock.ahead = 1h) == rule
  expect broken_by_ta(state => state.wait_clock = WaitClock.showing(now + 1s, now)) == rule
  expect broken_by_ta(state => state.wait_clock = WaitClock.showing(now + 1ms, now + 1ms)) == rule
  expect broken_rule("", state => state.wait_clock = WaitClock.showing(now + 1s, now)) is none
  expect broken_rule("", state => state.wait_clock = WaitClock.showing(now, now - 61s)) == rule
  expect broken_rule("", state => state.wait_clock = WaitClock.showing(now - 1s, now)) == rule
  expect broken_rule("", state => state.wait_clock = WaitClock { ahead: -1h, latest: now + 1s })
    == rule
}

test "a wait is timed from when it starts" {
  rule = "a wait is timed from when it starts"
  expect broken_rule("bo", state => {
    add_wait(edit state, "bo")
    _ = state.waiting.update("bo", it => it.waiting_since -= 1h)
  }) == rule

  expect broken_rule("bo", state => {
    add_wait(edit state, "bo")
    state.wait_clock = WaitClock {}
  }) == rule
}

test "only those who may start or end a call do" {
  rule = "only those who may start or end a call do"
  expect broken_rule("di", state => finish_di(edit state)) is none
  for other in ["bo", "", "key:1"] {
    expect broken_rule(other, state => finish_di(edit state)) == rule
  }

  // Ann can't call herself, and a TA can't call her in another's name.
  expect broken_rule("ann", state => {
    move_to_call(edit state, "ann")
    _ = state.calls.update("ann", it => it.by.id = "ann")
  }) == rule

  expect broken_rule("tom", roles.ta, state => move_to_call(edit state, "ann")) == rule
  expect broken_rule("tom", roles.ta, state => finish_di(edit state)) is none
}

test "after an hour a job may finish a call, and nobody may skip it" {
  lapsed = called_at + 1h
  expect broken_rule("", at: lapsed, state => finish_di(edit state)) is none
  expect broken_rule("", at: lapsed - 1ms, state => finish_di(edit state))
    == "only those who may start or end a call do"
  expect broken_by_ta(at: lapsed - 1ms, state => state.calls.remove("ed")) is none
  expect broken_by_ta(at: lapsed, state => state.calls.remove("ed"))
    == "a call ends as help, a skip or a hand-back, and loses nobody"
}

test "only a TA or the closing time changes the hours" {
  rule = "only a TA or the closing time changes the hours"
  expect broken_by_ta(state => state.hours = closed) is none
  expect broken_rule("", hours: closes_now, state => state.hours = closed) is none
  for other in ["ann", "", "key:1"] {
    expect broken_rule(other, state => state.hours = closed) == rule
    expect broken_rule(other, at: now - 1ms, hours: closes_now, state => state.hours = closed)
      == rule
    expect broken_rule(other, hours: closed, state => state.hours.phase = :open) == rule
  }
}

test "nobody joins unless the hours are open" {
  rule = "nobody joins unless the hours are open"
  hours = each(closed, closes_now)
  expect broken_rule("bo", hours: hours, state => add_wait(edit state, "bo")) == rule
  expect broken_by_ta(hours: hours, state => send_back(edit state, "di")) is none
}

test "opening or closing changes nobody's wait" {
  rule = "opening or closing changes nobody's wait"
  expect broken_by_ta(state => {
    state.hours = closed
    move_to_call(edit state, "ann")
  }) == rule

  expect broken_rule("prof", roles.instructor, state => {
    state.hours = closes_now
    state.course.max_wait_minutes = 1
  }) == rule
}

fn send_home(edit state: State) {
  state.hours = ended
  state.waiting.clear()
}

test "nobody is waiting while the hours are ended" {
  rule = "nobody is waiting while the hours are ended"
  expect broken_by_ta(state => state.hours = ended) == rule
  expect broken_by_ta(state => {
    send_home(edit state)
    send_back(edit state, "di")
  }) == rule
}

test "being sent home isn't recorded as help" {
  expect broken_by_ta(state => {
    send_home(edit state)
    state.helps.put("ann", only(now))
  }) == "only a call that ends is recorded as help"
}

// Ends the hours, skips any call of the student's, and gives them this reason.
fn broken_by_telling(student: Str, reason: Reason) -> Text? {
  broken_by_ta(state => {
    send_home(edit state)
    state.calls.remove(student)
    state.reasons.put(student, reason)
  })
}

test "a reason is true, and lasts until a join or a reopening" {
  rule = "a reason is true, and lasts until a join or a reopening"
  expect broken_by_telling("ed", :missed_calls) is none
  expect broken_by_telling("ed", :hours_ended) is none  // He may have been handed back.
  expect broken_by_telling("di", :hours_ended) is none
  expect broken_by_telling("di", :missed_calls) == rule
  expect broken_by_telling("ann", :hours_ended) is none
  expect broken_by_telling("bo", :hours_ended) == rule

  expect broken_by_ta(state => {
    send_home(edit state)
    finish_di(edit state)
    state.reasons.put("di", :hours_ended)
  }) == rule

  expect broken_by_ta(state => {
    state.calls.remove("ed")
    state.reasons.put("ed", :hours_ended)
  }) == rule

  expect broken_by_ta(state => state.reasons.put("ed", :missed_calls)) == rule
  expect broken_by_ta(state => state.reasons.clear()) == rule
  expect broken_by_ta(hours: closes_now, state => {
    state.hours.closes_at = none
    state.reasons.clear()
  }) is none
}

fn hand_back(edit state: State, student: Str) {
  call = state.calls.get(student) else panic("they've been called")
  state.calls.remove(student)
  state.waiting.put(student, call.visit)
}

test "staff may hand a student back within the hour, even while the queue is closed" {
  student = each("di", "ed")
  expect broken_by_ta(state => hand_back(edit state, student)) is none
  expect broken_by_ta(hours: closed, state => hand_back(edit state, student)) is none
  expect broken_by_ta(at: called_at + 1h, state => hand_back(edit state, student))
    == "a call ends as help, a skip or a hand-back, and loses nobody"
  expect broken_rule("key:1", state => hand_back(edit state, student))
    == "only those who may start or end a call do"
  expect broken_rule(student, state => hand_back(edit state, student))
    == "a wait starts with a new ticket, and is never edited"
}

test "a hand-back changes nothing of the visit, and isn't help" {
  (student, part) = (each("di", "ed"), each(0..5))
  expect broken_by_ta(state => {
    hand_back(edit state, student)
    _ = state.waiting.update(student, it => match part {
      0 => it.ticket -= 1
      1 => it.waiting_since += 1s
      2 => it.was_skipped = not it.was_skipped
      3 => it.helps = only(called_at)
      else => it.question = "Something else"
    })
  }) == "a wait starts with a new ticket, and is never edited"

  expect broken_by_ta(state => {
    hand_back(edit state, student)
    state.helps.put(student, only(called_at))
  }) == "a call ends as help, a skip or a hand-back, and loses nobody"
}

test "nobody is handed back to a place from before the hours were last ended" {
  expect broken_by_ta(first_ticket: 1, state => hand_back(edit state, "ed")) is none
  expect broken_by_ta(first_ticket: 1, state => hand_back(edit state, "di"))
    == "a wait starts with a new ticket, and is never edited"
  expect broken_by_ta(first_ticket: 1, state => {
    state.calls.remove("di")
    state.reasons.put("di", :hours_ended)
  }) is none
}

test "the first ticket moves just when ended hours open" {
  rule = "the first ticket moves just when ended hours open"
  expect broken_by_ta(state => state.first_ticket = 4) == rule
  expect broken_by_ta(hours: ended, state => {
    state.waiting.clear()
    state.first_ticket = 4
  }) == rule

  expect broken_by_ta(hours: ended, state => state.hours.phase = :open) == rule
  expect broken_by_ta(hours: ended, state => {
    state.hours.phase = :open
    state.first_ticket = 4
  }) is none
}
