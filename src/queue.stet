// What can be done to the queue. Each function here works on a plain State, and is given the time.
import error
import json { Json }
import ./course { Day }
import ./helps { Helps, was_helped_on, with_another }
import ./hours { Hours, OpenMinutes, are_open }
import ./order { Terms, Waiter, is_overdue, must_precede }
import ./state { State }
import ./visit { Call, Puller, Question, Visit }

// Far more than any office hours have. It limits the work of keeping every open page up to date.
const max_waiting = 1_000

// Everyone who is waiting, in the order that they'd be seen.
pub fn line(state: State, terms: Terms) -> List<Waiter> {
  claim is_permutation(result, state.waiting.entries())
  claim result.size == state.waiting.size()
  claim every (student, visit) in result { state.waiting.row(student) == some(visit) }
  claim every student: Text {
    state.waiting.has(student) == result.any(it => it.0 == student)
  }

  claim every j in 0..result.size {
    every i in 0..j { result[i].0 != result[j].0 }
  }

  claim every j in 0..result.size {
    every i in 0..j { not must_precede(result[j].1, result[i].1, terms) }
  }

  order.line_up(state.waiting.all().to_list(), terms)
}

// Counts from 1. Returns none if the student isn't waiting. Every open page asks this every second,
// so it doesn't copy or sort the queue as `line` does.
pub fn position(state: State, student: Str, terms: Terms) -> Int? {
  claim (result is not none) == state.waiting.has(student)
  claim if result is some(n) { 1 <= n <= state.waiting.size() }
  claim if state.waiting.row(student) is some(visit) {
    result == some(1 + count_ahead(state, visit, terms))
  }

  mine = try state.waiting.get(student)
  my_rank = order.rank(mine, terms)
  var ahead = 0
  spec var unseen = state.waiting.contents()
  for row in state.waiting.all() {
    invariant every id: Text { unseen.has(id) == _rest.rows_left().has(id) }
    invariant ahead == seen_ahead(state, unseen, mine, terms)

    if row.read(visit => order.rank(visit, terms)) < my_rank { ahead += 1 }
    proof seeing_one_more(state, unseen, row.key(), mine, terms)
    spec unseen = unseen.without(row.key())
  }

  prove ahead == count_ahead(state, mine, terms)
  ahead + 1
}

// How many of those who are waiting have to be seen before this visit.
pub spec fn count_ahead(state: State, mine: Visit, terms: Terms) -> Int {
  state.waiting.entries().count(it => must_precede(it.1, mine, terms))
}

spec fn seen_ahead(state: State, unseen: SpecMap<Text, Visit>, mine: Visit, terms: Terms) -> Int {
  state.waiting.entries().count(it => not unseen.has(it.0) and must_precede(it.1, mine, terms))
}

proof fn seeing_one_more(
  state: State,
  unseen: SpecMap<Text, Visit>,
  next: Text,
  mine: Visit,
  terms: Terms,
) {
  require state.waiting.has(next), unseen.has(next)
  claim seen_ahead(state, unseen.without(next), mine, terms)
    == seen_ahead(state, unseen, mine, terms)
      + Int(state.waiting.row(next) is some(visit) and must_precede(visit, mine, terms))

  spec waiters = state.waiting.entries()
  count_differs_at(
    waiters,
    waiters.find_where(it => it.0 == next) else 0,
    it => not unseen.without(next).has(it.0) and must_precede(it.1, mine, terms),
    it => not unseen.has(it.0) and must_precede(it.1, mine, terms),
  )
}

pub fn join(edit state: State, student: Str, question: Question, now: Moment) {
  claim succeeds
    == (are_open(old state.hours, now)
      and not old state.waiting.has(student)
      and old state.waiting.size() < max_waiting)
  claim if fails { identical(state, old state) }
  claim state.waiting.differs_only_at(old state.waiting, student)
  claim if succeeds {
    state.waiting.row(student) is some(visit)
      and visit.question == question
      and visit.waiting_since == (old state.wait_clock).time_at(now)
      and visit.ticket == old state.next_ticket
      and visit.helps == state.helps.row(student)
      and not visit.was_skipped
      and counts_call_as_help(old state, state, student)
      and not state.reasons.has(student)
  }

  if state.waiting.has(student) { fail error.conflict(code: "already_waiting") }
  if state.hours.at(now).phase != :open { fail error.conflict(code: "queue_closed") }
  if state.waiting.size() >= max_waiting { fail error.conflict(code: "queue_full") }

  // Otherwise the help that they've just had wouldn't count until their TA said so.
  if state.calls.has(student) { finish(edit state, student) }

  state.reasons.remove(student)
  start_wait(
    edit state,
    student,
    question,
    now,
    was_skipped: false,
    helps: state.helps.get(student),
  )
}

fn start_wait(
  edit state: State,
  student: Str,
  question: Question,
  now: Moment,
  was_skipped: Bool,
  helps: Helps?,
) {
  state.wait_clock = state.wait_clock.saved_at(now)
  (ticket, waiting_since) = (state.next_ticket, state.wait_clock.latest)
  state.waiting.insert(student, Visit { question, ticket, waiting_since, helps, was_skipped })
  state.next_ticket += 1
}

// A student who leaves once they've been called counts as helped.
pub fn leave(edit state: State, student: Str) {
  claim succeeds == (old state.waiting.has(student) or old state.calls.has(student))
  claim not state.waiting.has(student)
  claim state.waiting.differs_only_at(old state.waiting, student)
  claim state.course == old state.course and state.wait_clock == old state.wait_clock
  claim if not old state.waiting.has(student) { counts_call_as_help(old state, state, student) }

  if state.waiting.has(student) {
    state.waiting.remove(student)
  } else {
    finish(edit state, student)
  }
}

// Calls the student who is first in line, and returns their id and the call.
pub fn pull(edit state: State, id: Str, by: Puller, now: Moment) -> (Text, Call) {
  spec terms = (old state).terms_at(now)
  claim succeeds == (old state.waiting.size() > 0)
  claim if succeeds {
    old state.waiting.row(result.0) == some(result.1.visit)
      and state.calls.row(result.0) == some(result.1)
      and not state.waiting.has(result.0)
      and state.waiting.differs_only_at(old state.waiting, result.0)
      and position(old state, result.0, terms) == some(1)
  }

  claim if succeeds {
    every other: Text {
      if (old state.waiting).row(other) is some(visit) {
        not must_precede(visit, result.1.visit, terms)
      }
    }
  }

  // Nobody who has waited the maximum is passed over for someone who came later.
  claim if succeeds {
    every other: Text {
      if (old state.waiting).row(other) is some(visit) and is_overdue(visit, terms) {
        result.1.visit.ticket <= visit.ticket
      }
    }
  }

  waiters = line(state, state.terms_at(now))
  (student, visit) = waiters.first() else fail error.conflict(code: "queue_empty")
  call = Call { id, visit, by, at: now }
  state.waiting.remove(student)
  state.calls.insert(student, call)
  (student, call)
}

// Ends a student's call, and counts them as helped at the time that it began.
pub fn finish(edit state: State, student: Str) {
  claim succeeds == old state.calls.has(student)
  claim not state.calls.has(student) and state.calls.differs_only_at(old state.calls, student)
  claim counts_call_as_help(old state, state, student)
  claim identical(state, State { ..old state, calls: state.calls, helps: state.helps })

  // Help counts on its own date, whatever help follows, and on no other.
  claim every day: Day {
    was_helped_on(state.helps.row(student), day)
      == (was_helped_on(old state.helps.row(student), day)
        or ((old state.calls).row(student) is some(call) and day.began <= call.at < day.ends))
  }

  call = error.found(state.calls.get(student))
  state.calls.remove(student)
  state.helps.put(student, with_another(state.helps.get(student), call.at))
}

// The student's call, if they had one, is recorded as help at the time that it began. Nothing else
// is.
spec fn counts_call_as_help(before: State, after: State, student: Str) -> Bool {
  after.helps.differs_only_at(before.helps, student) and match before.calls.row(student) {
    some(call) => after.has_added_help(before, student, call)
    none => after.helps.row(student) == before.helps.row(student)
  }
}

pub type Skipped = sent_back | sent_home | removed
pub Skipped is Json

// Ends the call of a student who isn't there. The first time in a visit, they start again at the
// back, even if the queue is full or closed. If the hours are ended, they're sent home instead.
pub fn skip(edit state: State, student: Str, now: Moment) -> Skipped {
  claim succeeds == old state.calls.has(student)
  claim identical(state.helps, old state.helps)
  claim state.waiting.differs_only_at(old state.waiting, student)
  claim if succeeds and (old state.calls).row(student) is some(call) {
    if call.visit.was_skipped {
      result == :removed
        and identical(state.waiting, old state.waiting)
        and state.reasons.row(student) == some(:missed_calls)
    } else if state.hours.phase == :ended {
      result == :sent_home
        and identical(state.waiting, old state.waiting)
        and state.reasons.row(student) == some(:hours_ended)
    } else {
      result == :sent_back
        and state.waiting.row(student) is some(visit)
        and visit.was_skipped
        and visit.waiting_since == (old state.wait_clock).time_at(now)
        and visit.helps == call.visit.helps
    }
  }

  call = error.found(state.calls.get(student))
  state.calls.remove(student)
  if call.visit.was_skipped {
    state.reasons.put(student, :missed_calls)
    return :removed
  }

  if state.hours.phase == :ended {
    state.reasons.put(student, :hours_ended)
    return :sent_home
  }

  start_wait(
    edit state,
    student,
    call.visit.question,
    now,
    was_skipped: true,
    helps: call.visit.helps,
  )
  :sent_back
}

pub type HandedBack = handed_back | sent_home
pub HandedBack is Json

// Ends a student's call, and puts them where they'd be had they never been pulled. That's in line
// with the same visit, even if the queue is full or closed, or at home if the hours were ended
// since.
pub fn hand_back(edit state: State, student: Str) -> HandedBack {
  claim succeeds == old state.calls.has(student)
  claim not state.calls.has(student) and state.calls.differs_only_at(old state.calls, student)
  claim state.waiting.differs_only_at(old state.waiting, student)
  claim identical(state, State {
    ..old state,
    calls: state.calls,
    waiting: state.waiting,
    reasons: state.reasons,
  })

  claim if succeeds and (old state.calls).row(student) is some(call) {
    if state.hours.phase == :ended or call.visit.ticket < state.first_ticket {
      result == :sent_home
        and identical(state.waiting, old state.waiting)
        and state.reasons.row(student) == some(:hours_ended)
    } else {
      result == :handed_back
        and state.waiting.row(student) == some(call.visit)
        and identical(state.reasons, old state.reasons)
    }
  }

  call = error.found(state.calls.get(student))
  state.calls.remove(student)
  if state.hours_ended_during(call.visit) {
    state.reasons.put(student, :hours_ended)
    return :sent_home
  }

  state.waiting.insert(student, call.visit)
  :handed_back
}

pub fn open_hours(edit state: State, minutes: OpenMinutes?, now: Moment) {
  claim every later: Moment {
    are_open(state.hours, later) == not (minutes is some(n) and later >= now + 1m * n)
  }

  claim identical(state, State {
    ..old state,
    hours: state.hours,
    reasons: state.reasons,
    first_ticket: if old state.hours.phase == :ended {
      old state.next_ticket
    } else {
      old state.first_ticket
    },
  })

  claim if are_open(old state.hours, now) {
    identical(state.reasons, old state.reasons)
  } else {
    state.reasons.size() == 0
  }

  if state.hours.at(now).phase != :open { state.reasons.clear() }
  if state.hours.phase == :ended { state.first_ticket = state.next_ticket }
  state.hours = Hours { phase: :open, closes_at: minutes.map(n => now + 1m * n) }
}

// Last call. Those who are waiting stay.
pub fn close_hours(edit state: State) {
  claim every later: Moment { not are_open(state.hours, later) }
  claim (state.hours.phase == :ended) == (old state.hours.phase == :ended)
  claim identical(state, State { ..old state, hours: state.hours })

  if state.hours.phase != :ended { state.hours = Hours { phase: :closed } }
}

// Sends home everyone who is waiting, and returns how many that was. Open calls go on.
pub fn end_hours(edit state: State) -> Int {
  claim result == old state.waiting.size() and state.waiting.size() == 0
  claim state.hours.phase == :ended
  claim identical(state, State {
    ..old state,
    hours: state.hours,
    waiting: state.waiting,
    reasons: state.reasons,
  })

  claim every student: Text {
    state.reasons.row(student)
      == if old state.waiting.has(student) {
        some(:hours_ended)
      } else {
        old state.reasons.row(student)
      }
  }

  students = state.waiting.all().keys()
  for done, student in students {
    invariant every id: Text {
      state.reasons.row(id)
        == if students[..done].has(id) { some(:hours_ended) } else { old state.reasons.row(id) }
    }

    state.reasons.put(student, :hours_ended)
  }

  state.waiting.clear()
  state.hours = Hours { phase: :ended }
  students.size
}

// SPEC.md's pull rule, in terms of how long people have waited and of the table of who was helped.
// `State.rules` lets nobody but number 1 be called.
pub proof fn number_one_is_whom_the_spec_names(
  state: State,
  terms: Terms,
  a: Text,
  b: Text,
  first: Visit,
  other: Visit,
) {
  require state.waits_follow_tickets(),
    state.tickets_are_in_order(),
    state.visits_have_their_helps()
  require state.waiting.row(a) == some(first), state.waiting.row(b) == some(other)
  require position(state, a, terms) == some(1)

  spec waited_as_long = first.waiting_since <= other.waiting_since
  spec first_is_back = was_helped_on(state.helps.row(a), terms.today)
  spec other_is_back = was_helped_on(state.helps.row(b), terms.today)
  claim if is_overdue(other, terms) { is_overdue(first, terms) }
  claim if is_overdue(first, terms) { waited_as_long }
  claim if not is_overdue(first, terms) {
    if first_is_back == other_is_back { waited_as_long } else { other_is_back }
  }
}

// Once I've waited the maximum, everyone who came after me is behind me.
pub proof fn nobody_overtakes_the_overdue(
  state: State,
  terms: Terms,
  a: Text,
  b: Text,
  mine: Visit,
  theirs: Visit,
) {
  require state.waits_follow_tickets(), state.tickets_are_in_order()
  require state.waiting.row(a) == some(mine), state.waiting.row(b) == some(theirs)
  require mine.ticket < theirs.ticket or mine.waiting_since < theirs.waiting_since

  // They can't even reach the maximum before I do.
  claim if is_overdue(mine, terms) or is_overdue(theirs, terms) {
    (position(state, a, terms) else 0) < (position(state, b, terms) else 0)
  }
}

proof fn positions_follow_the_order(state: State, terms: Terms, a: Text, b: Text) {
  claim if state.waiting.row(a) is some(x) and state.waiting.row(b) is some(y) {
    must_precede(x, y, terms) == (count_ahead(state, x, terms) < count_ahead(state, y, terms))
      and must_precede(y, x, terms) == (count_ahead(state, y, terms) < count_ahead(state, x, terms))
  }
}

pub proof fn no_position_is_shared(state: State, terms: Terms, a: Text, b: Text) {
  require state.tickets_are_in_order(), state.waiting.has(a), a != b
  claim position(state, a, terms) != position(state, b, terms)
}

pub proof fn no_position_is_missing(state: State, terms: Terms, n: Int) {
  require state.tickets_are_in_order(), 1 <= n <= state.waiting.size()
  claim position(state, line(state, terms)[n - 1].0, terms) == some(n)

  if line(state, terms) returns waiters { count_ahead_is_index(state, waiters, terms, n - 1) }
}

proof fn count_ahead_is_index(state: State, waiters: [Waiter], terms: Terms, at: Int) {
  require is_permutation(waiters, state.waiting.entries()), 0 <= at < waiters.size
  require every i in 0..at { must_precede(waiters[i].1, waiters[at].1, terms) }
  require every i in at..waiters.size { not must_precede(waiters[i].1, waiters[at].1, terms) }
  claim count_ahead(state, waiters[at].1, terms) == at

  count_join(waiters[..at], waiters[at..], it => must_precede(it.1, waiters[at].1, terms))
}

// The order of two students depends on nobody else, so it's the same whoever leaves or joins.
pub proof fn others_never_reorder_two(before: State, after: State, terms: Terms, a: Text, b: Text) {
  require before.waiting.has(a), before.waiting.has(b)
  require after.waiting.row(a) == before.waiting.row(a),
    after.waiting.row(b) == before.waiting.row(b)
  claim ((position(before, a, terms) else 0) < (position(before, b, terms) else 0))
    == ((position(after, a, terms) else 0) < (position(after, b, terms) else 0))

  // In both queues, which of them is ahead depends only on their own two visits.
  positions_follow_the_order(before, terms, a, b)
  positions_follow_the_order(after, terms, a, b)
}

// Whatever the hours are, I have the same position, wait and standing.
pub proof fn hours_move_nobody(state: State, hours: Hours, student: Text, now: Moment) {
  spec changed = State { ..state, hours }
  claim changed.terms_at(now) == state.terms_at(now)
  claim position(changed, student, state.terms_at(now))
    == position(state, student, state.terms_at(now))
}
