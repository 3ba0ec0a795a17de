// What can be done to the queue. Each function here works on a plain State, and is given the time.
import error
import ./order { Terms, Waiter }
import ./state { State }
import ./visit { Question, Visit }

// Far more than any office hours have. It limits the work of keeping every open page up to date.
const max_waiting = 1_000

// Everyone who is waiting, in the order that they'd be seen.
pub fn line(state: State, terms: Terms) -> List<Waiter> {
  order.line_up(state.waiting.all().to_list(), terms)
}

// Counts from 1. Returns none if the student isn't waiting.
pub fn position(state: State, student: Str, terms: Terms) -> Int? {
  index = try line(state, terms).find_where(((id, _)) => id == student)
  index + 1
}

pub fn join(edit state: State, student: Str, question: Question, now: Moment) {
  if state.waiting.has(student) { fail error.conflict(code: "already_waiting") }
  if state.waiting.size() >= max_waiting { fail error.conflict(code: "queue_full") }

  state.waiting.insert(student, Visit { question, ticket: state.next_ticket, waiting_since: now })
  state.next_ticket += 1
}

pub fn leave(edit state: State, student: Str) {
  if not state.waiting.has(student) { fail error.not_found() }
  state.waiting.remove(student)
}
