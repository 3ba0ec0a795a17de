// The store's rules about how a wait starts and ends.
part of state

fn how_a_wait_ends(before: State, after: State, edit tx: Tx) {
  left_or_called = after.waiting.all_changes(before.waiting, (student, _, _) => {
    student == tx.user_id or after.waiting.has(student) or after.calls.has(student)
  })

  holds = left_or_called or (is_by_ta(tx) and after.hours.phase == :ended)
  kept = tx.keeps_rule("a wait ends only by leaving, a call or the hours' end", holds)
  proved require kept
}

fn nobody_is_in_two_places(before: State, after: State, edit tx: Tx) {
  holds = after.waiting.all_changes(
    before.waiting,
    (student, _, _) => after.is_in_one_place(student),
  ) and after.calls.all_changes(before.calls, (student, _, _) => after.is_in_one_place(student))
  kept = tx.keeps_rule("nobody is both waiting and called", holds)
  proved require kept
}

fn State.is_in_one_place(self, student: Str) -> Bool {
  not (@waiting.has(student) and @calls.has(student))
}

fn a_wait_has_a_new_ticket(before: State, after: State, edit tx: Tx) {
  tickets_are_new = all_started_waits(before, after, tx, (_, visit) => {
    before.next_ticket <= visit.ticket < after.next_ticket
  })

  none_is_edited = after.waiting.all_changes(before.waiting, (_, old_visit, new_visit) => {
    old_visit is none or new_visit is none or new_visit == old_visit
  })

  holds = after.next_ticket >= before.next_ticket and tickets_are_new and none_is_edited
  kept = tx.keeps_rule("a wait starts with a new ticket, and is never edited", holds)
  proved require kept
}

fn how_a_wait_starts(before: State, after: State, edit tx: Tx) {
  holds = all_started_waits(before, after, tx, (student, visit) => {
    if visit.was_skipped { before.may_send_back(student, visit) } else { student == tx.user_id }
  })

  kept = tx.keeps_rule("a wait starts only by joining, or by a visit's first skip", holds)
  proved require kept
}

fn State.may_send_back(self, student: Str, visit: Visit) -> Bool {
  @calls.get(student) is some(call)
    and not call.visit.was_skipped
    and visit.question == call.visit.question
}

fn reasons_are_true(before: State, after: State, edit tx: Tx) {
  has_reopened = before.hours.at(tx.now).phase != :open and after.hours.phase == :open
  holds = after.reasons.all_changes(before.reasons, (student, _, new_reason) => match new_reason {
    some(reason) => after.lost_place_for(before, student, reason)
    none => has_reopened or after.waiting.has(student)
  })

  tx.guard_rule("a reason is true, and lasts until a join or a reopening", holds)
  if not tx.skips_proof {
    proved require if before.has_valid_visits() { holds }
  }
}

fn State.lost_place_for(self, before: State, student: Str, reason: Reason) -> Bool {
  if @waiting.has(student) or @calls.has(student) { return false }
  if @helps.get(student) != before.helps.get(student) { return false }
  match (reason, before.calls.get(student)) {
    (:hours_ended, none) => @hours.phase == :ended and before.waiting.has(student)
    (:hours_ended, some(call)) => @hours_ended_during(call.visit)
    (:missed_calls, call) => call?.visit.was_skipped == some(true)
  }
}

// Tests each wait that the change starts. A hand-back starts none, since it resumes a wait just as
// it was.
fn all_started_waits(before: State, after: State, tx: Tx, holds: fn(Text, Visit) -> Bool) -> Bool {
  all_added_hold = after.waiting.all_changes(before.waiting, (student, old_visit, new_visit) => {
    if old_visit is none and new_visit is some(visit) { holds(student, visit) } else { true }
  })

  all_added_hold or is_hand_back(before, after, tx)
}

// Whether all that the change does to the line is to put back visits from open calls.
fn is_hand_back(before: State, after: State, tx: Tx) -> Bool {
  if not is_by_ta_or_kiosk(tx) { return false }
  after.waiting.all_changes(before.waiting, (student, old_visit, new_visit) => {
    old_visit is none and new_visit is some(visit) and before.may_hand_back(student, visit)
  })
}

fn State.may_hand_back(self, student: Str, visit: Visit) -> Bool {
  @calls.get(student)?.visit == some(visit) and not @hours_ended_during(visit)
}
