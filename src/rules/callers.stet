// The store's rules about who may change what.
part of state

fn who_changes_the_course(before: State, after: State, edit tx: Tx) {
  is_unchanged = after.course == before.course and after.code_hash == before.code_hash
  holds = is_unchanged or tx.role >= roles.instructor
  kept = tx.keeps_rule("only the instructor changes the course", holds)
  proved require kept
}

fn who_changes_a_place(before: State, after: State, edit tx: Tx) {
  holds = is_by_ta_or_kiosk(tx)
    or after.waiting.all_changes(before.waiting, (student, _, _) => student == tx.user_id)
  kept = tx.keeps_rule("a student can change only their own place", holds)
  proved require kept
}

fn who_changes_the_hours(before: State, after: State, edit tx: Tx) {
  holds = is_by_ta(tx) or after.hours == before.hours or after.hours == before.hours.at(tx.now)
  kept = tx.keeps_rule("only a TA or the closing time changes the hours", holds)
  proved require kept
}

fn who_starts_or_ends_a_call(before: State, after: State, edit tx: Tx) {
  holds = after.calls.all_changes(before.calls, (student, old_call, new_call) => {
    match (old_call, new_call) {
      (none, some(call)) => is_by_ta_or_kiosk(tx) and call.by.id == tx.user_id
      (some(call), _) => is_by_ta(tx)
        or (is_by_kiosk(tx) and call.by.id == tx.user_id)
        or student == tx.user_id
        or tx.now >= call.lapses_at()
      (none, none) => true
    }
  })

  kept = tx.keeps_rule("only those who may start or end a call do", holds)
  proved require kept
}

// The instructor counts as a TA.
fn is_by_ta(tx: Tx) -> Bool { tx.role >= roles.ta }

fn is_by_kiosk(tx: Tx) -> Bool { tx.user_id.starts_with(roles.kiosk_prefix) }

fn is_by_ta_or_kiosk(tx: Tx) -> Bool { is_by_ta(tx) or is_by_kiosk(tx) }
