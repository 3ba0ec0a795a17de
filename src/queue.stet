// What can be done to the queue. Each function here works on a plain State, and is given the time.
import error
import json { Json }
import ./course { Day }
import ./helps { Helps, was_helped_on, with_another }
import ./hours { Hours, OpenMinutes, are_open }
import ./order { is_overdue, must_precede }
import ./positions { line, position }
import ./state { State }
import ./visit { Call, Puller, Question, Visit }

// Far more than any office hours have. It limits the work of keeping every open page up to date.
const max_waiting = 1_000

pub fn join(edit state: State, student: Str, question: Question, now: Moment) {
  claim succeeds
    == (are_open(old state.hours, now)
      and not old state.waiting.has(student)
      and old state.waiting.size() < max_waiting)
  claim if fails { identical(state, old state) }
  claim state.waiting.differs_only_at(old state.waiting, student)
  claim if succeeds {
    state.waiting.row(student) is some(visit)
      and visit.question == question
      and visit.waiting_since == (old state.wait_clock).time_at(now)
      and visit.ticket == old state.next_ticket
      and visit.helps == state.helps.row(student)
      and not visit.was_skipped
      and counts_call_as_help(old state, state, student)
      and not state.reasons.has(student)
  }

  if state.waiting.has(student) { fail error.conflict(code: "already_waiting") }
  if state.hours.at(now).phase != :open { fail error.conflict(code: "queue_closed") }
  if state.waiting.size() >= max_waiting { fail error.conflict(code: "queue_full") }

  // Otherwise the help that they've just had wouldn't count until their TA said so.
  if state.calls.has(student) { finish(edit state, student) }

  state.reasons.remove(student)
  start_wait(
    edit state,
    student,
    question,
    now,
    was_skipped: false,
    helps: state.helps.get(student),
  )
}

fn start_wait(
  edit state: State,
  student: Str,
  question: Question,
  now: Moment,
  was_skipped: Bool,
  helps: Helps?,
) {
  state.wait_clock = state.wait_clock.saved_at(now)
  (ticket, waiting_since) = (state.next_ticket, state.wait_clock.latest)
  state.waiting.insert(student, Visit { question, ticket, waiting_since, helps, was_skipped })
  state.next_ticket += 1
}

// A student who leaves once they've been called counts as helped.
pub fn leave(edit state: State, student: Str) {
  claim succeeds == (old state.waiting.has(student) or old state.calls.has(student))
  claim not state.waiting.has(student)
  claim state.waiting.differs_only_at(old state.waiting, student)
  claim state.course == old state.course and state.wait_clock == old state.wait_clock
  claim if not old state.waiting.has(student) { counts_call_as_help(old state, state, student) }

  if state.waiting.has(student) {
    state.waiting.remove(student)
  } else {
    finish(edit state, student)
  }
}

// Calls the student who is first in line, and returns their id and the call.
pub fn pull(edit state: State, id: Str, by: Puller, now: Moment) -> (Text, Call) {
  spec terms = (old state).terms_at(now)
  claim succeeds == (old state.waiting.size() > 0)
  claim if succeeds {
    old state.waiting.row(result.0) == some(result.1.visit)
      and state.calls.row(result.0) == some(result.1)
      and not state.waiting.has(result.0)
      and state.waiting.differs_only_at(old state.waiting, result.0)
      and position(old state, result.0, terms) == some(1)
  }

  claim if succeeds {
    every other: Text {
      if (old state.waiting).row(other) is some(visit) {
        not must_precede(visit, result.1.visit, terms)
      }
    }
  }

  // Nobody who has waited the maximum is passed over for someone who came later.
  claim if succeeds {
    every other: Text {
      if (old state.waiting).row(other) is some(visit) and is_overdue(visit, terms) {
        result.1.visit.ticket <= visit.ticket
      }
    }
  }

  waiters = line(state, state.terms_at(now))
  (student, visit) = waiters.first() else fail error.conflict(code: "queue_empty")
  call = Call { id, visit, by, at: now }
  state.waiting.remove(student)
  state.calls.insert(student, call)
  (student, call)
}

// Ends a student's call, and counts them as helped at the time that it began.
pub fn finish(edit state: State, student: Str) {
  claim succeeds == old state.calls.has(student)
  claim not state.calls.has(student) and state.calls.differs_only_at(old state.calls, student)
  claim counts_call_as_help(old state, state, student)
  claim identical(state, State { ..old state, calls: state.calls, helps: state.helps })

  // Help counts on its own date, whatever help follows, and on no other.
  claim every day: Day {
    was_helped_on(state.helps.row(student), day)
      == (was_helped_on(old state.helps.row(student), day)
        or ((old state.calls).row(student) is some(call) and day.began <= call.at < day.ends))
  }

  call = error.found(state.calls.get(student))
  state.calls.remove(student)
  state.helps.put(student, with_another(state.helps.get(student), call.at))
}

// The student's call, if they had one, is recorded as help at the time that it began. Nothing else
// is.
spec fn counts_call_as_help(before: State, after: State, student: Str) -> Bool {
  after.helps.differs_only_at(before.helps, student) and match before.calls.row(student) {
    some(call) => after.has_added_help(before, student, call)
    none => after.helps.row(student) == before.helps.row(student)
  }
}

pub type Skipped = sent_back | sent_home | removed
pub Skipped is Json

// Ends the call of a student who isn't there. The first time in a visit, they start again at the
// back, even if the queue is full or closed. If the hours are ended, they're sent home instead.
pub fn skip(edit state: State, student: Str, now: Moment) -> Skipped {
  claim succeeds == old state.calls.has(student)
  claim identical(state.helps, old state.helps)
  claim state.waiting.differs_only_at(old state.waiting, student)
  claim if succeeds and (old state.calls).row(student) is some(call) {
    if call.visit.was_skipped {
      result == :removed
        and identical(state.waiting, old state.waiting)
        and state.reasons.row(student) == some(:missed_calls)
    } else if state.hours.phase == :ended {
      result == :sent_home
        and identical(state.waiting, old state.waiting)
        and state.reasons.row(student) == some(:hours_ended)
    } else {
      result == :sent_back
        and state.waiting.row(student) is some(visit)
        and visit.was_skipped
        and visit.waiting_since == (old state.wait_clock).time_at(now)
        and visit.helps == call.visit.helps
    }
  }

  call = error.found(state.calls.get(student))
  state.calls.remove(student)
  if call.visit.was_skipped {
    state.reasons.put(student, :missed_calls)
    return :removed
  }

  if state.hours.phase == :ended {
    state.reasons.put(student, :hours_ended)
    return :sent_home
  }

  start_wait(
    edit state,
    student,
    call.visit.question,
    now,
    was_skipped: true,
    helps: call.visit.helps,
  )
  :sent_back
}

pub type HandedBack = handed_back | sent_home
pub HandedBack is Json

// Ends a student's call, and puts them where they'd be had they never been pulled. That's in line
// with the same visit, even if the queue is full or closed, or at home if the hours were ended
// since.
pub fn hand_back(edit state: State, student: Str) -> HandedBack {
  claim succeeds == old state.calls.has(student)
  claim not state.calls.has(student) and state.calls.differs_only_at(old state.calls, student)
  claim state.waiting.differs_only_at(old state.waiting, student)
  claim identical(state, State {
    ..old state,
    calls: state.calls,
    waiting: state.waiting,
    reasons: state.reasons,
  })

  claim if succeeds and (old state.calls).row(student) is some(call) {
    if state.hours.phase == :ended or call.visit.ticket < state.first_ticket {
      result == :sent_home
        and identical(state.waiting, old state.waiting)
        and state.reasons.row(student) == some(:hours_ended)
    } else {
      result == :handed_back
        and state.waiting.row(student) == some(call.visit)
        and identical(state.reasons, old state.reasons)
    }
  }

  call = error.found(state.calls.get(student))
  state.calls.remove(student)
  if state.hours_ended_during(call.visit) {
    state.reasons.put(student, :hours_ended)
    return :sent_home
  }

  state.waiting.insert(student, call.visit)
  :handed_back
}

pub fn open_hours(edit state: State, minutes: OpenMinutes?, now: Moment) {
  claim every later: Moment {
    are_open(state.hours, later) == not (minutes is some(n) and later >= now + 1m * n)
  }

  claim identical(state, State {
    ..old state,
    hours: state.hours,
    reasons: state.reasons,
    first_ticket: if old state.hours.phase == :ended {
      old state.next_ticket
    } else {
      old state.first_ticket
    },
  })

  claim if are_open(old state.hours, now) {
    identical(state.reasons, old state.reasons)
  } else {
    state.reasons.size() == 0
  }

  if state.hours.at(now).phase != :open { state.reasons.clear() }
  if state.hours.phase == :ended { state.first_ticket = state.next_ticket }
  state.hours = Hours { phase: :open, closes_at: minutes.map(n => now + 1m * n) }
}

// Last call. Those who are waiting stay.
pub fn close_hours(edit state: State) {
  claim every later: Moment { not are_open(state.hours, later) }
  claim (state.hours.phase == :ended) == (old state.hours.phase == :ended)
  claim identical(state, State { ..old state, hours: state.hours })

  if state.hours.phase != :ended { state.hours = Hours { phase: :closed } }
}

// Sends home everyone who is waiting, and returns how many that was. Open calls go on.
pub fn end_hours(edit state: State) -> Int {
  claim result == old state.waiting.size() and state.waiting.size() == 0
  claim state.hours.phase == :ended
  claim identical(state, State {
    ..old state,
    hours: state.hours,
    waiting: state.waiting,
    reasons: state.reasons,
  })

  claim every student: Text {
    state.reasons.row(student)
      == if old state.waiting.has(student) {
        some(:hours_ended)
      } else {
        old state.reasons.row(student)
      }
  }

  students = state.waiting.all().keys()
  for done, student in students {
    invariant every id: Text {
      state.reasons.row(id)
        == if students[..done].has(id) { some(:hours_ended) } else { old state.reasons.row(id) }
    }

    state.reasons.put(student, :hours_ended)
  }

  state.waiting.clear()
  state.hours = Hours { phase: :ended }
  students.size
}
