// The stored data, and the rules that it follows. Rows are kept in memory, and each change is
// synced to a log on disk before its response is sent.
import server/saved_state { Tx }
import server/store
import ./course { Course, default_course }
import ./course_code { CodeHash }
import ./helps { Helps, with_another }
import ./hours { Hours }
import ./machine_clock { could_have_shown }
import ./order { Terms }
import ./positions { position }
import ./roles
import ./visit { Call, Reason, Visit }
import ./wait_clock { WaitClock }

part rules/callers, rules/hours, rules/waits, rules/clock, rules/calls, rules/invariants

pub data CallIndexes { id: store.Index<Text>, lapses: store.Due }

pub CallIndexes is store.Indexes<Text, Call> {
  fn add_keys(edit self, _student: Text, call: Call) {
    @id.add_unique(call.id)
    @lapses.add(call.lapses_at())
  }
}

// Each table's key is a student's id, so nobody can be in the queue twice, or be in two calls.
pub type State {
  pub course: Course = default_course,
  pub waiting: store.Table<Text, Visit> = store.Table(),
  pub calls: store.Table<Text, Call, store.InMemory, CallIndexes> = store.Table(),
  pub helps: store.Table<Text, Helps> = store.Table(),
  pub reasons: store.Table<Text, Reason> = store.Table(),
  pub next_ticket: Int = 0,
  pub wait_clock: WaitClock = WaitClock {},
  pub code_hash: CodeHash? = none,
  pub hours: Hours = Hours { phase: :open },
  // Where the tickets began when the hours last opened after being ended.
  pub first_ticket: Int = 0,
}

// Only each student's latest help used to be kept. The table has kept its saved name from then, so
// that older data opens.
pub State is store.Tables { helps as "last_helped" }

// `now` is the machine's time, which gives the date. Waits go by what the wait clock shows then.
pub fn State.terms_at(self, now: Moment) -> Terms {
  claim result.wait_clock_time == @wait_clock.time_at(now)
    and result.max_wait == 1m * @course.max_wait_minutes
  claim result.today == @course.day_at(now)

  Terms {
    wait_clock_time: @wait_clock.time_at(now),
    today: @course.day_at(now),
    max_wait: 1m * @course.max_wait_minutes,
  }
}

// An open call outlasts the end of the hours, and they may have opened again since.
pub fn State.hours_ended_during(self, visit: Visit) -> Bool {
  @hours.phase == :ended or visit.ticket < @first_ticket
}

// Whether the student's helps are all that they had before, and this call.
pub fn State.has_added_help(self, before: State, student: Str, call: Call) -> Bool {
  @helps.get(student) == some(with_another(before.helps.get(student), call.at))
}

pub const database = saved_state.Database<State>.new()

pub State is saved_state.Stored {
  keeps_members = true

  // This runs after every change, whichever route or job made it. If a rule is broken, nothing is
  // saved, and the log names the first such rule. Each is a function in rules/, and state.tests
  // breaks each one on purpose.
  fn rules(before: State, after: State, edit tx: Tx) {
    // A new field won't compile until it's listed here. Give it a rule first.
    State {
      course: _,
      waiting: _,
      calls: _,
      helps: _,
      reasons: _,
      next_ticket: _,
      wait_clock: _,
      code_hash: _,
      hours: _,
      first_ticket: _,
    } = after

    // rules/callers.stet
    who_changes_the_course(before, after, edit tx)
    who_changes_a_place(before, after, edit tx)
    who_changes_the_hours(before, after, edit tx)
    who_starts_or_ends_a_call(before, after, edit tx)

    // rules/hours.stet
    joins_need_open_hours(before, after, edit tx)
    opening_or_closing_moves_nobody(before, after, edit tx)
    nobody_waits_while_ended(before, after, edit tx)
    first_ticket_marks_a_fresh_start(before, after, edit tx)

    // rules/waits.stet
    how_a_wait_ends(before, after, edit tx)
    nobody_is_in_two_places(before, after, edit tx)
    a_wait_has_a_new_ticket(before, after, edit tx)
    how_a_wait_starts(before, after, edit tx)
    reasons_are_true(before, after, edit tx)

    // rules/clock.stet
    how_the_wait_clock_moves(before, after, edit tx)
    a_wait_is_timed_from_its_start(before, after, edit tx)

    // rules/calls.stet
    a_call_is_for_number_one(before, after, edit tx)
    only_a_call_is_help(before, after, edit tx)
    students_cannot_hide_help(before, after, edit tx)
    how_a_call_ends(before, after, edit tx)
    visits_copy_their_helps(before, after, edit tx)

    // Every change keeps the facts in rules/invariants.stet. `is_empty_if_ended` has its own rule.
    if not tx.skips_proof {
      proved require if before.is_empty_if_ended() and before.no_wait_outlasts_its_hours() {
        after.no_wait_outlasts_its_hours()
      }

      spec was_valid = before.has_valid_visits()
      proved require if was_valid { after.tickets_are_in_order() }
      proved require if was_valid { after.visits_have_their_helps() }
      proved require if was_valid and before.waits_follow_tickets() { after.waits_follow_tickets() }
    }
  }
}

// Tests each student who has a row that was added, edited or removed.
fn all_changed_students(before: State, after: State, holds: fn(Text) -> Bool) -> Bool {
  after.waiting.all_changes(before.waiting, (student, _, _) => holds(student))
    and after.calls.all_changes(before.calls, (student, _, _) => holds(student))
    and after.helps.all_changes(before.helps, (student, _, _) => holds(student))
}
