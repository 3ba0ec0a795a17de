// Proves that a pull and a hand-back cost a student nothing and gain them nothing, by comparing
// with a world in which they were never pulled. Nothing calls this code.
import ./queue
import ./state { State }
import ./visit { Puller, Question }

// What happens during the call.
pub type Meanwhile = nothing | arrival(Text, Question) | close | end | end_and_open

fn happen(edit state: State, event: Meanwhile, now: Moment) {
  match event {
    :nothing => {}
    :arrival(student, question) => queue.join(edit state, student, question, now)
    :close => queue.close_hours(edit state)
    :end => _ = queue.end_hours(edit state)
    :end_and_open => {
      _ = queue.end_hours(edit state)
      queue.open_hours(edit state, none, now)
    }
  }
}

// Positions, waits and standings are worked out from what this compares.
pub fn is_as_if_never_pulled(
  take state: State,
  id: Str,
  by: Puller,
  pulled_at: Moment,
  event: Meanwhile,
  later: Moment,
) -> ProofOnly<Bool> {
  proved require state.is_empty_if_ended(), state.no_wait_outlasts_its_hours()
  proved require state.tickets_are_in_order()
  claim if succeeds { result }

  var never_pulled = copy state
  (student, _) = queue.pull(edit state, id, by, pulled_at)
  happen(edit state, event, later)

  // allow(lost-edit): this is the other world, which is only compared.
  happen(edit never_pulled, event, later)
  _ = queue.hand_back(edit state, student)

  proof_only(
    (every anyone: Text {
      state.waiting.row(anyone) == never_pulled.waiting.row(anyone)
        and state.helps.row(anyone) == never_pulled.helps.row(anyone)
    })
      and state.wait_clock == never_pulled.wait_clock
      and state.course == never_pulled.course
  )
}
