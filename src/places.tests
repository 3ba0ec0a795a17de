import tasks
import ./queue
import ./visit

// Every open page does this every second, so any copy of the queue is made a thousand times over.
test "a place in a full queue is worked out without a copy of the queue" {
  question: visit.Question = each("Why?", "\u{1F914}".repeat(500))
  var state = State {}
  now = Moment.epoch()
  for i in 0..1_000 { queue.join(edit state, "student {i}", question, now) }

  limits = tasks.Limits { memory: 64 << 10 }
  place = tasks.isolated(limits, () => place_of(state, "student 999", now))
  expect place is :waiting(InLine { position: 1_000, queue_length: 1_000, .. })
}
