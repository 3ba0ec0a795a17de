// Proves that nothing a student is sent depends on another student's question. Nothing calls this
// code. It covers what the handlers in students.stet call, and privacy.tests covers the handlers.
import error
import ./order { Terms, must_precede }
import ./places { Place, place_of }
import ./positions { count_ahead }
import ./queue
import ./state { State }
import ./visit { Question, Visit }

// All that a student can ask of the queue. Add a case for each new route. A stream only looks.
pub type Ask = look | join(Question) | leave

// Returns the refusal, if there is one.
fn carry_out(edit state: State, student: Str, ask: Ask, now: Moment) -> error.Error? {
  {
    match ask {
      :look => {}
      :join(question) => queue.join(edit state, student, question, now)
      :leave => queue.leave(edit state, student)
    }
  } catch refusal {
    return refusal
  }

  none
}

// Whatever another student has asked, whether they're waiting or called, the viewer gets the same
// refusal or none, and is then shown the same place.
pub fn anothers_question_changes_no_reply(
  take state: State,
  viewer: Str,
  ask: Ask,
  now: Moment,
  other: Str,
  other_question: Question,
) -> ProofOnly<Bool> fails nothing {
  claim result

  if viewer == other { return proof_only(true) }
  var changed = copy state

  // allow(lost-edit): this is the other world, which is only compared.
  _ = changed.waiting.update(other, visit => visit.question = other_question)
  _ = changed.calls.update(other, call => call.visit.question = other_question)

  refusal = carry_out(edit state, viewer, ask, now)
  changed_refusal = carry_out(edit changed, viewer, ask, now)

  // The claim can be proved without these two steps, but only by a much longer search.
  prove identical(refusal, changed_refusal)
  prove state.hours == changed.hours and state.reasons.row(viewer) == changed.reasons.row(viewer)
  proof position_ignores_questions(state, changed, state.terms_at(now), viewer)
  (place, changed_place) = (place_of(state, viewer, now), place_of(changed, viewer, now))
  proof_only(identical(refusal, changed_refusal) and place == changed_place)
}

spec fn wait_alike(a: State, b: State) -> Bool {
  a.next_ticket == b.next_ticket and every student: Text {
    match (a.waiting.row(student), b.waiting.row(student)) {
      (some(x), some(y)) => x == Visit { ..y, question: x.question }
      (none, none) => true
      else => false
    }
  }
}

proof fn position_ignores_questions(a: State, b: State, terms: Terms, student: Text) {
  require wait_alike(a, b)
  claim if a.waiting.row(student) is some(x) and b.waiting.row(student) is some(y) {
    count_ahead(a, x, terms) == count_ahead(b, y, terms)
  }

  if a.waiting.row(student) is some(x) and b.waiting.row(student) is some(y) {
    no_more_are_ahead(a, b, x, y, terms)
    no_more_are_ahead(b, a, y, x, terms)
  }
}

// Whoever is ahead of a visit in one queue is ahead of it in the other too.
proof fn no_more_are_ahead(a: State, b: State, x: Visit, y: Visit, terms: Terms) {
  require wait_alike(a, b), x == Visit { ..y, question: x.question }
  claim count_ahead(a, x, terms) <= count_ahead(b, y, terms)

  spec ahead_in_a = a.waiting.entries().filter(it => must_precede(it.1, x, terms))
  spec ahead_in_b = b.waiting.entries().filter(it => must_precede(it.1, y, terms))
  pigeonhole(ahead_in_a, it => it.0, ahead_in_b.map(it => it.0))
}
