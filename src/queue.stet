// What can be done to the queue. Each function here works on a plain State, and is given the time.
import error
import json { Json }
import ./order { Terms, Waiter }
import ./state { State }
import ./visit { Call, Puller, Question, Visit }

// Far more than any office hours have. It limits the work of keeping every open page up to date.
const max_waiting = 1_000

// Everyone who is waiting, in the order that they'd be seen.
pub fn line(state: State, terms: Terms) -> List<Waiter> {
  order.line_up(state.waiting.all().to_list(), terms)
}

// Counts from 1. Returns none if the student isn't waiting.
pub fn position(state: State, student: Str, terms: Terms) -> Int? {
  index = try line(state, terms).find_where(((id, _)) => id == student)
  index + 1
}

pub fn join(edit state: State, student: Str, question: Question, now: Moment) {
  if state.waiting.has(student) { fail error.conflict(code: "already_waiting") }
  if state.waiting.size() >= max_waiting { fail error.conflict(code: "queue_full") }

  // Otherwise the help that they've just had wouldn't count until their TA said so.
  if state.calls.has(student) { finish(edit state, student) }

  last_helped = state.last_helped.get(student)
  visit = Visit { question, ticket: state.next_ticket, waiting_since: now, last_helped }
  state.waiting.insert(student, visit)
  state.next_ticket += 1
}

// A student who leaves once they've been called counts as helped.
pub fn leave(edit state: State, student: Str) {
  if state.waiting.has(student) {
    state.waiting.remove(student)
  } else {
    finish(edit state, student)
  }
}

// Calls the student who is first in line, and returns their id and the call.
pub fn pull(edit state: State, id: Str, by: Puller, terms: Terms) -> (Text, Call) {
  waiters = line(state, terms)
  (student, visit) = waiters.first() else fail error.conflict(code: "queue_empty")
  call = Call { id, visit, by, at: terms.now }
  state.waiting.remove(student)
  state.calls.insert(student, call)
  (student, call)
}

// Ends a student's call, and counts them as helped at the time that it began.
pub fn finish(edit state: State, student: Str) {
  call = error.found(state.calls.get(student))
  state.calls.remove(student)
  state.last_helped.put(student, call.at)
}

pub type Skipped = sent_back | removed
pub Skipped is Json

// Ends the call of a student who isn't there. The first time in a visit, they start again at the
// back, even if the queue is full.
pub fn skip(edit state: State, student: Str, now: Moment) -> Skipped {
  call = error.found(state.calls.get(student))
  state.calls.remove(student)
  if call.visit.was_skipped { return :removed }

  visit = Visit { ..call.visit, ticket: state.next_ticket, waiting_since: now, was_skipped: true }
  state.waiting.insert(student, visit)
  state.next_ticket += 1
  :sent_back
}
