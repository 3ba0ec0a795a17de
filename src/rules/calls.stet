// The store's rules about calls, and the help that they count as.
part of state

fn a_call_is_for_number_one(before: State, after: State, edit tx: Tx) {
  holds = after.calls.all_changes(before.calls, (student, old_call, new_call) => {
    match (old_call, new_call) {
      (none, some(call)) => could_have_shown(tx, call.at) and before.is_turn_of(student, call)
      (some(_), some(_)) => new_call == old_call
      (_, none) => true
    }
  })

  kept = tx.keeps_rule("a call is for whoever is first in line, and is never edited", holds)
  proved require kept
}

// The terms come from the stored course and the call's own time, whatever a route worked with.
fn State.is_turn_of(self, student: Str, call: Call) -> Bool {
  @waiting.get(student) == some(call.visit)
    and position(self, student, @terms_at(call.at)) == some(1)
}

fn only_a_call_is_help(before: State, after: State, edit tx: Tx) {
  holds = after.helps.all_changes(before.helps, (student, _, _) => {
    before.calls.get(student) is some(call)
      and not after.calls.has(student)
      and after.has_added_help(before, student, call)
  })

  kept = tx.keeps_rule("only a call that ends is recorded as help", holds)
  proved require kept
}

// A student may end their own call, but it then has to count as help.
fn students_cannot_hide_help(before: State, after: State, edit tx: Tx) {
  holds = is_by_ta_or_kiosk(tx)
    or all_ended_calls(
      before,
      after,
      (student, call) => after.has_added_help(before, student, call),
    )
  kept = tx.keeps_rule("only a TA or a kiosk skips a call or hands it back", holds)
  proved require kept
}

fn how_a_call_ends(before: State, after: State, edit tx: Tx) {
  holds = all_ended_calls(before, after, (student, call) => {
    after.accounts_for(before, student, call, has_lapsed: tx.now >= call.lapses_at())
  })

  tx.guard_rule("a call ends as help, a skip or a hand-back, and loses nobody", holds)
  if not tx.skips_proof {
    proved require if before.has_valid_visits() { holds }
  }
}

// Whether this State shows one of the ways in which the student's call may have ended.
fn State.accounts_for(self, before: State, student: Str, ended: Call, has_lapsed: Bool) -> Bool {
  was_helped = @has_added_help(before, student, ended)
  may_be_unhelped = not has_lapsed and @helps.get(student) == before.helps.get(student)
  match @waiting.get(student) {
    some(visit) if visit.was_skipped or visit == ended.visit => may_be_unhelped
    some(_) => was_helped
    none => was_helped
      or (may_be_unhelped and (ended.visit.was_skipped or @hours_ended_during(ended.visit)))
  }
}

fn visits_copy_their_helps(before: State, after: State, edit tx: Tx) {
  holds = all_changed_students(before, after, student => after.visit_has_its_helps(student))
  tx.guard_rule("a visit has its student's helps", holds)
  if not tx.skips_proof {
    proved require if before.has_valid_visits() { holds }
  }
}

// The order is worked out from a visit's own copy of when its student was helped.
fn State.visit_has_its_helps(self, student: Str) -> Bool {
  theirs = @helps.get(student)
  if @waiting.get(student) is some(visit) and visit.helps != theirs { return false }
  not (@calls.get(student) is some(call) and call.visit.helps != theirs)
}

// Tests each call that the change ends.
fn all_ended_calls(before: State, after: State, holds: fn(Text, Call) -> Bool) -> Bool {
  after.calls.all_changes(before.calls, (student, old_call, new_call) => {
    if old_call is some(call) and new_call is none { holds(student, call) } else { true }
  })
}
