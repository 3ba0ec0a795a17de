// These tests break each rule in `State.rules` on purpose. The routes never do, so nothing else
// would notice if a rule were weakened or removed.

// Returns the rule that stops `user_id` from making this edit, or none if it's allowed. It starts
// from a State in which Ann is waiting.
fn broken_rule(user_id: Str, role: Int = roles.student, make_edit: fn(edit State)) -> Text? {
  var before = State { next_ticket: 1 }
  before.waiting.put("ann", visit_with(0))
  var after = copy before, tx = saved_state.fake_tx(user_id, Moment.epoch(), role)
  make_edit(edit after)
  saved_state.run_rules(before, after, edit tx)
  tx.broken_rule.map(e => "{e.text()}")
}

fn visit_with(ticket: Int) -> Visit {
  Visit { question: "Why?", ticket, waiting_since: Moment.epoch() }
}

test "a student can change only their own place" {
  rule = "a student can change only their own place"
  expect broken_rule("ann", state => state.waiting.remove("ann")) is none
  expect broken_rule("bo", state => state.waiting.remove("ann")) == rule
  expect broken_rule("bo", state => state.waiting.put("cy", visit_with(1))) == rule
}

test "only the instructor changes the course" {
  rule = "only the instructor changes the course"
  expect broken_rule("ann", state => state.course.max_wait_minutes = 1) == rule
}

fn call_ann(edit state: State) {
  by = visit.Puller { id: "tara", name: "tara" }
  state.calls.put("ann", Call { id: "c", visit: visit_with(0), by, at: Moment.epoch() })
}

test "a student stops waiting only by leaving or being called" {
  rule = "a student stops waiting only by leaving or being called"
  expect broken_rule("tara", roles.ta, state => state.waiting.remove("ann")) == rule
  expect broken_rule("tara", roles.ta, state => {
    state.waiting.remove("ann")
    call_ann(edit state)
  }) is none
}

test "nobody is both waiting and called" {
  rule = "nobody is both waiting and called"
  expect broken_rule("tara", roles.ta, state => call_ann(edit state)) == rule
}

test "a wait starts with a new ticket, and is never edited" {
  rule = "a wait starts with a new ticket, and is never edited"
  expect broken_rule("bo", state => {
    state.waiting.put("bo", visit_with(1))
    state.next_ticket = 2
  }) is none

  expect broken_rule("bo", state => state.waiting.put("bo", visit_with(0))) == rule
  expect broken_rule("bo", state => state.waiting.put("bo", visit_with(1))) == rule
  expect broken_rule("bo", state => state.next_ticket = 0) == rule
  expect broken_rule("ann", state => _ = state.waiting.update("ann", it => it.waiting_since -= 1h))
    == rule
}
