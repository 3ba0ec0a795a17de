// What a student is shown about their own place. It says nothing of who else is waiting, or why.
import format { Flat }
import json { Json }
import ./hours { Hours }
import ./order { Standing }
import ./positions { position }
import ./state { State }
import ./visit { Reason }

pub data InLine {
  position: Int,
  queue_length: Int,
  standing: Standing,
  was_skipped: Bool,
  question: Text,
  hours: Flat<Hours>,
}

pub data Called { called_by: Text, question: Text, hours: Flat<Hours> }
pub data Away { reason: Reason?, hours: Flat<Hours> }

pub type Place = waiting(InLine) | called(Called) | not_in_queue(Away)
pub Place is Json { tag = :member("status") }

pub fn place_of(state: State, student: Str, now: Moment) -> Place {
  claim (result is :waiting(_)) == (state.waiting.has(student) and not state.calls.has(student))
  claim if result is :waiting(shown) {
    some(shown.position) == position(state, student, state.terms_at(now))
      and shown.queue_length == state.waiting.size()
  }

  claim (result is :called(_)) == state.calls.has(student)
  claim match result {
    :waiting(shown) => state.waiting.row(student)?.question == some(shown.question)
    :called(shown) => state.calls.row(student)?.visit.question == some(shown.question)
    :not_in_queue(shown) => state.reasons.row(student) == shown.reason
  }

  hours = Flat(state.hours.at(now))
  if state.calls.get(student) is some(call) {
    return :called(Called { called_by: call.by.name, question: call.visit.question, hours })
  }

  visit = state.waiting.get(student)
    else return :not_in_queue(Away { reason: state.reasons.get(student), hours })

  terms = state.terms_at(now)
  :waiting(InLine {
    position: position(state, student, terms) else panic("everyone who waits is in line"),
    queue_length: state.waiting.size(),
    standing: order.standing(visit, terms),
    was_skipped: visit.was_skipped,
    question: visit.question,
    hours,
  })
}
