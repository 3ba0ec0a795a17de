test "a full queue refuses a newcomer" {
  var state = State {}
  for i in 0..1_000 { join(edit state, "student {i}", "Why?", Moment.epoch()) }
  expect join(edit state, "late", "Why?", Moment.epoch()) fails error.Error { status: 409, .. }
  expect state.waiting.size() == 1_000
}

test "a skipped student gets back into a full queue" {
  var state = State {}
  now = Moment.epoch()
  join(edit state, "ann", "Why?", now)
  _ = pull(edit state, "c", Puller { id: "tara", name: "tara" }, now)
  for i in 0..1_000 { join(edit state, "student {i}", "Why?", now) }
  expect skip(edit state, "ann", now) == :sent_back
  expect position(state, "ann", state.terms_at(now)) == 1_001
}

test "a student who is handed back is first again in a full queue" {
  var state = State {}
  now = Moment.epoch()
  join(edit state, "ann", "Why?", now)
  _ = pull(edit state, "c", Puller { id: "tara", name: "tara" }, now)
  for i in 0..1_000 { join(edit state, "student {i}", "Why?", now) }
  expect hand_back(edit state, "ann") == :handed_back
  expect position(state, "ann", state.terms_at(now)) == 1 and state.waiting.size() == 1_001
}
