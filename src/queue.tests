test "a full queue refuses a newcomer" {
  var state = State {}
  for i in 0..1_000 { join(edit state, "student {i}", "Why?", Moment.epoch()) }
  expect join(edit state, "late", "Why?", Moment.epoch()) fails error.Error { status: 409, .. }
  expect state.waiting.size() == 1_000
}
