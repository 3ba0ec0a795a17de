// The stored data, and the rules that it follows. Rows are kept in memory, and each change is
// synced to a log on disk before its response is sent.
import server/saved_state { Tx }
import server/store
import ./course { Course, default_course }
import ./course_code { CodeHash }
import ./helps { Helps, with_another }
import ./hours { Hours }
import ./machine_clock { could_be_time_of }
import ./order { Terms }
import ./queue
import ./roles
import ./visit { Call, Reason, Visit }
import ./wait_clock { WaitClock }

pub data CallIndexes { id: store.Index<Text>, lapses: store.Due }

pub CallIndexes is store.Indexes<Text, Call> {
  fn add_keys(edit self, _student: Text, call: Call) {
    @id.add_unique(call.id)
    @lapses.add(call.lapses_at())
  }
}

// Each table's key is a student's id, so nobody can be in the queue twice, or be in two calls.
pub type State {
  pub course: Course = default_course,
  pub waiting: store.Table<Text, Visit> = store.Table(),
  pub calls: store.Table<Text, Call, store.InMemory, CallIndexes> = store.Table(),
  pub helps: store.Table<Text, Helps> = store.Table(),
  pub reasons: store.Table<Text, Reason> = store.Table(),
  pub next_ticket: Int = 0,
  pub wait_clock: WaitClock = WaitClock {},
  pub code_hash: CodeHash? = none,
  pub hours: Hours = Hours { phase: :open },
  // Where the tickets began when the hours last opened after being ended.
  pub first_ticket: Int = 0,
}

pub State is store.Tables { helps as "last_helped" }

pub fn State.terms_at(self, now: Moment) -> Terms {
  claim result.now == @wait_clock.time_at(now) and result.max_wait == 1m * @course.max_wait_minutes
  claim result.today == @course.day_at(now)

  Terms {
    now: @wait_clock.time_at(now),
    today: @course.day_at(now),
    max_wait: 1m * @course.max_wait_minutes,
  }
}

// An open call outlasts the end of the hours, and they may have opened again since.
pub fn State.hours_ended_during(self, visit: Visit) -> Bool {
  @hours.phase == :ended or visit.ticket < @first_ticket
}

pub const database = saved_state.Database<State>.new()

pub State is saved_state.Stored {
  keeps_members = true

  // This runs after every change, whichever route or job made it. If a rule is broken, nothing is
  // saved. state.tests breaks each one on purpose.
  fn rules(before: State, after: State, edit tx: Tx) {
    // A new table won't compile until it's listed here. Give it a rule, or write `name: _`.
    State {
      course,
      waiting,
      calls,
      helps,
      reasons,
      next_ticket,
      wait_clock,
      code_hash,
      hours,
      first_ticket,
    } = after

    by_instructor =
      (course == before.course and code_hash == before.code_hash) or tx.role >= roles.instructor
    kept_by_instructor = tx.keeps_rule("only the instructor changes the course", by_instructor)
    proved require kept_by_instructor

    (by_ta, by_kiosk) = (tx.role >= roles.ta, tx.user_id.starts_with(roles.kiosk_prefix))
    own_or_by_helper = by_ta
      or by_kiosk
      or waiting.all_changes(before.waiting, (student, _, _) => student == tx.user_id)
    kept_own = tx.keeps_rule("a student can change only their own place", own_or_by_helper)
    proved require kept_own

    hours_by_ta = by_ta or hours == before.hours or hours == before.hours.at(tx.now)
    kept_hours_by_ta = tx.keeps_rule("only a TA or the closing time changes the hours", hours_by_ta)
    proved require kept_hours_by_ta

    // A hand-back resumes a wait just as it was, so the rules on starting one don't apply to it.
    only_hands_back = (by_ta or by_kiosk)
      and waiting.all_changes(before.waiting, (student, was, now) => match (was, now) {
        (none, some(visit)) => before.may_hand_back(student, visit)
        else => false
      })

    // The machine's time when the wait clock was last saved, which each new wait does.
    saved_at = wait_clock.to_machine_time(wait_clock.latest)
    joins_while_open = before.hours.at(saved_at).phase == :open
      or only_hands_back
      or waiting.all_changes(before.waiting, (_, was, now) => match (was, now) {
        (none, some(visit)) => visit.was_skipped
        else => true
      })

    kept_while_open = tx.keeps_rule("nobody joins unless the hours are open", joins_while_open)
    proved require kept_while_open

    moves_nobody = hours == before.hours
      or hours.phase == :ended
      or (course == before.course
        and wait_clock == before.wait_clock
        and after.all_changed_students(before, _ => false))
    kept_moves_nobody = tx.keeps_rule("opening or closing changes nobody's wait", moves_nobody)
    proved require kept_moves_nobody

    tx.guard_rule("nobody is waiting while the hours are ended", after.is_empty_if_ended())

    starts_afresh = before.hours.phase == :ended and hours.phase != :ended
    ending_is_noted = first_ticket
      == if starts_afresh { before.next_ticket } else { before.first_ticket }
    kept_noted = tx.keeps_rule("the first ticket moves just when ended hours open", ending_is_noted)
    proved require kept_noted

    call_is_allowed = calls.all_changes(before.calls, (student, was, now) => match (was, now) {
      (none, some(call)) => (by_ta or by_kiosk) and call.by.id == tx.user_id
      (some(call), _) => by_ta
        or (by_kiosk and call.by.id == tx.user_id)
        or student == tx.user_id
        or tx.now >= call.lapses_at()
      (none, none) => true
    })

    kept_allowed = tx.keeps_rule("only those who may start or end a call do", call_is_allowed)
    proved require kept_allowed

    left_or_called = waiting.all_changes(before.waiting, (student, _, _) => {
      student == tx.user_id or waiting.has(student) or calls.has(student)
    })

    stops_fairly = left_or_called or (by_ta and hours.phase == :ended)
    kept_stops_fairly =
      tx.keeps_rule("a wait ends only by leaving, a call or the hours' end", stops_fairly)
    proved require kept_stops_fairly

    never_both = waiting.all_changes(
      before.waiting,
      (student, _, _) => after.is_in_one_place(student),
    ) and calls.all_changes(before.calls, (student, _, _) => after.is_in_one_place(student))
    kept_never_both = tx.keeps_rule("nobody is both waiting and called", never_both)
    proved require kept_never_both

    new_ticket = next_ticket >= before.next_ticket
      and waiting.all_changes(before.waiting, (_, was, now) => match (was, now) {
        (none, some(visit)) => only_hands_back or before.next_ticket <= visit.ticket < next_ticket
        (some(old_visit), some(visit)) => visit == old_visit
        (_, none) => true
      })

    kept_new_ticket =
      tx.keeps_rule("a wait starts with a new ticket, and is never edited", new_ticket)
    proved require kept_new_ticket

    ticked = before.wait_clock.saved_at(saved_at)
    has_ticked = could_be_time_of(tx, saved_at) and wait_clock == ticked

    // Only the timekeeper puts the clock forward, and it has no caller.
    is_caught_up =
      tx.user_id == "" and could_be_time_of(tx, saved_at) and wait_clock.latest > ticked.latest
    clock_runs_on = wait_clock == before.wait_clock or has_ticked or is_caught_up
    kept_runs_on =
      tx.keeps_rule("the wait clock never runs back, and no caller puts it forward", clock_runs_on)
    proved require kept_runs_on

    timed_from_now = only_hands_back
      or waiting.all_changes(before.waiting, (_, was, now) => match (was, now) {
        (none, some(visit)) => has_ticked and visit.waiting_since == ticked.latest
        else => true
      })

    kept_timed_from_now = tx.keeps_rule("a wait is timed from when it starts", timed_from_now)
    proved require kept_timed_from_now

    help_is_a_call = helps.all_changes(before.helps, (student, _, _) => {
      before.calls.get(student) is some(call)
        and not calls.has(student)
        and after.has_added_help(before, student, call)
    })

    kept_help_is_a_call = tx.keeps_rule("only a call that ends is recorded as help", help_is_a_call)
    proved require kept_help_is_a_call

    in_turn = calls.all_changes(before.calls, (student, was, now) => match (was, now) {
      (none, some(call)) => could_be_time_of(tx, call.at) and before.is_turn_of(student, call)
      (some(old_call), some(call)) => call == old_call
      (_, none) => true
    })

    kept_in_turn =
      tx.keeps_rule("a call is for whoever is first in line, and is never edited", in_turn)
    proved require kept_in_turn

    starts_fairly = only_hands_back
      or waiting.all_changes(before.waiting, (student, was, now) => match (was, now) {
        (none, some(visit)) if visit.was_skipped => before.may_send_back(student, visit)
        (none, some(_)) => student == tx.user_id
        else => true
      })

    kept_starts_fairly =
      tx.keeps_rule("a wait starts only by joining, or by a visit's first skip", starts_fairly)
    proved require kept_starts_fairly

    // A student who could skip their own call could hide the help that they'd had.
    skipped_by_helper = by_ta
      or by_kiosk
      or calls.all_changes(before.calls, (student, was, now) => match (was, now) {
        (some(call), none) => after.has_added_help(before, student, call)
        else => true
      })

    kept_skipped_by_helper = tx.keeps_rule("only a TA or a kiosk skips a call", skipped_by_helper)
    proved require kept_skipped_by_helper

    ends_fairly = calls.all_changes(before.calls, (student, was, now) => match (was, now) {
      (some(call), none) => after.accounts_for(before, student, call, tx.now)
      else => true
    })

    tx.guard_rule("a call ends as help, a skip or a hand-back, and loses nobody", ends_fairly)

    has_reopened = before.hours.at(tx.now).phase != :open and hours.phase == :open
    reasons_are_true = reasons.all_changes(before.reasons, (student, _, now) => match now {
      some(reason) => after.lost_place_for(before, student, reason)
      none => has_reopened or waiting.has(student)
    })

    tx.guard_rule("a reason is true, and lasts until a join or a reopening", reasons_are_true)

    copies_match = after.all_changed_students(before, student => after.visit_has_its_helps(student))
    tx.guard_rule("a visit has its student's helps", copies_match)

    // These rest on facts about rows that the change doesn't touch. A new server starts with those
    // facts, and every change keeps them.
    if not tx.skips_proof {
      proved require if before.is_empty_if_ended() { after.is_empty_if_ended() }
      proved require if before.is_empty_if_ended() and before.no_wait_outlasts_its_hours() {
        after.no_wait_outlasts_its_hours()
      }

      spec was_valid = before.tickets_are_in_order() and before.visits_have_their_helps()
      proved require if was_valid { after.tickets_are_in_order() }
      proved require if was_valid and before.waits_follow_tickets() { after.waits_follow_tickets() }
      proved require if was_valid {
        ends_fairly and reasons_are_true and copies_match and after.visits_have_their_helps()
      }
    }
  }
}

// The terms come from the stored course and the call's own time, whatever a route worked with.
fn State.is_turn_of(self, student: Str, call: Call) -> Bool {
  @waiting.get(student) == some(call.visit)
    and queue.position(self, student, @terms_at(call.at)) == some(1)
}

fn State.may_send_back(self, student: Str, visit: Visit) -> Bool {
  @calls.get(student) is some(call)
    and not call.visit.was_skipped
    and visit.question == call.visit.question
}

fn State.may_hand_back(self, student: Str, visit: Visit) -> Bool {
  @calls.get(student)?.visit == some(visit) and not @hours_ended_during(visit)
}

// Whether the student's helps are all that they had before, and this call.
pub fn State.has_added_help(self, before: State, student: Str, call: Call) -> Bool {
  @helps.get(student) == some(with_another(before.helps.get(student), call.at))
}

// Whether this State shows one of the ways in which the student's call may have ended.
fn State.accounts_for(self, before: State, student: Str, ended: Call, now: Moment) -> Bool {
  was_helped = @has_added_help(before, student, ended)
  may_be_unhelped = now < ended.lapses_at() and @helps.get(student) == before.helps.get(student)
  match @waiting.get(student) {
    some(visit) if visit.was_skipped or visit == ended.visit => may_be_unhelped
    some(_) => was_helped
    none => was_helped
      or (may_be_unhelped and (ended.visit.was_skipped or @hours_ended_during(ended.visit)))
  }
}

fn State.lost_place_for(self, before: State, student: Str, reason: Reason) -> Bool {
  if @waiting.has(student) or @calls.has(student) { return false }
  if @helps.get(student) != before.helps.get(student) { return false }
  match (reason, before.calls.get(student)) {
    (:hours_ended, none) => @hours.phase == :ended and before.waiting.has(student)
    (:hours_ended, some(call)) => @hours_ended_during(call.visit)
    (:missed_calls, call) => call?.visit.was_skipped == some(true)
  }
}

// Tests each student who has a row that was added, edited or removed.
fn State.all_changed_students(self, before: State, holds: fn(Text) -> Bool) -> Bool {
  @waiting.all_changes(before.waiting, (student, _, _) => holds(student))
    and @calls.all_changes(before.calls, (student, _, _) => holds(student))
    and @helps.all_changes(before.helps, (student, _, _) => holds(student))
}

// The order is worked out from a visit's own copy of when its student was helped.
fn State.visit_has_its_helps(self, student: Str) -> Bool {
  theirs = @helps.get(student)
  if @waiting.get(student) is some(visit) and visit.helps != theirs { return false }
  not (@calls.get(student) is some(call) and call.visit.helps != theirs)
}

fn State.is_in_one_place(self, student: Str) -> Bool {
  not (@waiting.has(student) and @calls.has(student))
}

pub fn State.is_empty_if_ended(self) -> Bool { @hours.phase != :ended or @waiting.size() == 0 }

// Nobody is waiting with a ticket from before the hours were last ended.
pub spec fn State.no_wait_outlasts_its_hours(self) -> Bool {
  @first_ticket <= @next_ticket and every student: Text {
    if @waiting.row(student) is some(visit) { @first_ticket <= visit.ticket }
  }
}

// A student who is in a call may be handed back, so the facts about tickets cover them too.
spec fn State.visit_of(self, student: Text) -> Visit? {
  @waiting.row(student) else @calls.row(student)?.visit
}

// No two students share a ticket, and the next one is later than all of theirs.
pub spec fn State.tickets_are_in_order(self) -> Bool {
  every a: Text {
    if @visit_of(a) is some(visit) {
      visit.ticket < @next_ticket and every b: Text {
        if a != b and @visit_of(b) is some(other) { other.ticket != visit.ticket }
      }
    }
  }
}

// Whoever has the earlier ticket has waited at least as long.
pub spec fn State.waits_follow_tickets(self) -> Bool {
  every a: Text {
    if @visit_of(a) is some(visit) {
      visit.waiting_since <= @wait_clock.latest and every b: Text {
        if @visit_of(b) is some(later) and visit.ticket < later.ticket {
          visit.waiting_since <= later.waiting_since
        }
      }
    }
  }
}

// Each student has at most one visit, and its `helps` is the table's.
pub spec fn State.visits_have_their_helps(self) -> Bool {
  every student: Text {
    match (@waiting.row(student), @calls.row(student)) {
      (some(visit), none) => visit.helps == @helps.row(student)
      (none, some(call)) => call.visit.helps == @helps.row(student)
      (some(_), some(_)) => false
      (none, none) => true
    }
  }
}

pub proof fn new_state_is_valid() {
  claim State {}.is_empty_if_ended()
  claim State {}.no_wait_outlasts_its_hours()
  claim State {}.tickets_are_in_order()
  claim State {}.waits_follow_tickets()
  claim State {}.visits_have_their_helps()
}
