// The store's rules about the wait clock.
part of state

// No route puts the clock forward at all. But a rule knows the machine's time only to within a
// minute, so it can't refuse a change that does so by less.
fn how_the_wait_clock_moves(before: State, after: State, edit tx: Tx) {
  holds = after.wait_clock == before.wait_clock
    or saves_wait_clock(before, after, tx)
    or catches_wait_clock_up(before, after, tx)
  kept = tx.keeps_rule("the wait clock never runs back, and a caller adds a minute at most", holds)
  proved require kept
}

fn a_wait_is_timed_from_its_start(before: State, after: State, edit tx: Tx) {
  holds = all_started_waits(before, after, tx, (_, visit) => {
    saves_wait_clock(before, after, tx) and visit.waiting_since == after.wait_clock.latest
  })

  kept = tx.keeps_rule("a wait is timed from when it starts", holds)
  proved require kept
}

// Whether the change saves just what the wait clock showed at the time of the change.
fn saves_wait_clock(before: State, after: State, tx: Tx) -> Bool {
  saved_at = after.wait_clock.last_saved_at()
  could_have_shown(tx, saved_at) and after.wait_clock == before.wait_clock.saved_at(saved_at)
}

// Whether it saves a later time than that. Only the timekeeper may, and it has no caller.
fn catches_wait_clock_up(before: State, after: State, tx: Tx) -> Bool {
  saved_at = after.wait_clock.last_saved_at()
  tx.user_id == ""
    and could_have_shown(tx, saved_at)
    and after.wait_clock.latest > before.wait_clock.time_at(saved_at)
}
