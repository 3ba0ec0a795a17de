// What can be done to the queue. Each function here works on a plain State, and is given the time.
import error
import ./state { State }
import ./visit { Question, Visit }

// Far more than any office hours have. It limits the work of keeping every open page up to date.
const max_waiting = 1_000

pub fn join(edit state: State, student: Str, question: Question, now: Moment) {
  if state.waiting.has(student) { fail error.conflict(code: "already_waiting") }
  if state.waiting.size() >= max_waiting { fail error.conflict(code: "queue_full") }

  state.waiting.insert(student, Visit { question, ticket: state.next_ticket, waiting_since: now })
  state.next_ticket += 1
}
