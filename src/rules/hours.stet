// The store's rules about opening, closing and ending the hours.
part of state

// A student who is skipped may go back to wait while the hours are closed.
fn joins_need_open_hours(before: State, after: State, edit tx: Tx) {
  // Each join saves the wait clock.
  joined_at = after.wait_clock.last_saved_at()
  holds = before.hours.at(joined_at).phase == :open
    or all_started_waits(before, after, tx, (_, visit) => visit.was_skipped)
  kept = tx.keeps_rule("nobody joins unless the hours are open", holds)
  proved require kept
}

fn opening_or_closing_moves_nobody(before: State, after: State, edit tx: Tx) {
  holds = after.hours == before.hours
    or after.hours.phase == :ended
    or (after.course == before.course
      and after.wait_clock == before.wait_clock
      and all_changed_students(before, after, _ => false))
  kept = tx.keeps_rule("opening or closing changes nobody's wait", holds)
  proved require kept
}

fn nobody_waits_while_ended(before: State, after: State, edit tx: Tx) {
  holds = after.is_empty_if_ended()
  tx.guard_rule("nobody is waiting while the hours are ended", holds)
  if not tx.skips_proof {
    proved require if before.is_empty_if_ended() { holds }
  }
}

// `first_ticket` is how a hand-back knows that the hours were ended during its call.
fn first_ticket_marks_a_fresh_start(before: State, after: State, edit tx: Tx) {
  starts_afresh = before.hours.phase == :ended and after.hours.phase != :ended
  holds = after.first_ticket == if starts_afresh { before.next_ticket } else { before.first_ticket }
  kept = tx.keeps_rule("the first ticket moves just when ended hours open", holds)
  proved require kept
}
