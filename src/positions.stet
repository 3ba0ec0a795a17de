// Where each student is in line, by the order in order.stet, and the proofs about those positions.
import ./helps { was_helped_on }
import ./hours { Hours }
import ./order { Terms, Waiter, is_overdue, must_precede }
import ./state { State }
import ./visit { Visit }

// Everyone who is waiting, in the order that they'd be seen.
pub fn line(state: State, terms: Terms) -> List<Waiter> {
  claim is_permutation(result, state.waiting.entries())
  claim result.size == state.waiting.size()
  claim every (student, visit) in result { state.waiting.row(student) == some(visit) }
  claim every student: Text {
    state.waiting.has(student) == result.any(it => it.0 == student)
  }

  claim every j in 0..result.size {
    every i in 0..j { result[i].0 != result[j].0 }
  }

  claim every j in 0..result.size {
    every i in 0..j { not must_precede(result[j].1, result[i].1, terms) }
  }

  order.line_up(state.waiting.all().to_list(), terms)
}

// Counts from 1. Returns none if the student isn't waiting. Every open page asks this every second,
// so it doesn't copy or sort the queue as `line` does.
pub fn position(state: State, student: Str, terms: Terms) -> Int? {
  claim (result is not none) == state.waiting.has(student)
  claim if result is some(n) { 1 <= n <= state.waiting.size() }
  claim if state.waiting.row(student) is some(visit) {
    result == some(1 + count_ahead(state, visit, terms))
  }

  mine = try state.waiting.get(student)
  my_rank = order.rank(mine, terms)
  var ahead = 0
  spec var unseen = state.waiting.contents()
  for row in state.waiting.all() {
    invariant every id: Text { unseen.has(id) == _rest.rows_left().has(id) }
    invariant ahead == seen_ahead(state, unseen, mine, terms)

    if row.read(visit => order.rank(visit, terms)) < my_rank { ahead += 1 }
    proof seeing_one_more(state, unseen, row.key(), mine, terms)
    spec unseen = unseen.without(row.key())
  }

  prove ahead == count_ahead(state, mine, terms)
  ahead + 1
}

// How many of those who are waiting have to be seen before this visit.
pub spec fn count_ahead(state: State, mine: Visit, terms: Terms) -> Int {
  state.waiting.entries().count(it => must_precede(it.1, mine, terms))
}

spec fn seen_ahead(state: State, unseen: SpecMap<Text, Visit>, mine: Visit, terms: Terms) -> Int {
  state.waiting.entries().count(it => not unseen.has(it.0) and must_precede(it.1, mine, terms))
}

proof fn seeing_one_more(
  state: State,
  unseen: SpecMap<Text, Visit>,
  next: Text,
  mine: Visit,
  terms: Terms,
) {
  require state.waiting.has(next), unseen.has(next)
  claim seen_ahead(state, unseen.without(next), mine, terms)
    == seen_ahead(state, unseen, mine, terms)
      + Int(state.waiting.row(next) is some(visit) and must_precede(visit, mine, terms))

  spec waiters = state.waiting.entries()
  count_differs_at(
    waiters,
    waiters.find_where(it => it.0 == next) else 0,
    it => not unseen.without(next).has(it.0) and must_precede(it.1, mine, terms),
    it => not unseen.has(it.0) and must_precede(it.1, mine, terms),
  )
}

// SPEC.md's pull rule, in terms of how long people have waited and of the table of who was helped.
// `State.rules` lets nobody but number 1 be called.
pub proof fn number_one_is_whom_the_spec_names(
  state: State,
  terms: Terms,
  a: Text,
  b: Text,
  first: Visit,
  other: Visit,
) {
  require state.waits_follow_tickets(),
    state.tickets_are_in_order(),
    state.visits_have_their_helps()
  require state.waiting.row(a) == some(first), state.waiting.row(b) == some(other)
  require position(state, a, terms) == some(1)

  spec waited_as_long = first.waiting_since <= other.waiting_since
  spec first_is_back = was_helped_on(state.helps.row(a), terms.today)
  spec other_is_back = was_helped_on(state.helps.row(b), terms.today)
  claim if is_overdue(other, terms) { is_overdue(first, terms) }
  claim if is_overdue(first, terms) { waited_as_long }
  claim if not is_overdue(first, terms) {
    if first_is_back == other_is_back { waited_as_long } else { other_is_back }
  }
}

// Once I've waited the maximum, everyone who came after me is behind me.
pub proof fn nobody_overtakes_the_overdue(
  state: State,
  terms: Terms,
  a: Text,
  b: Text,
  mine: Visit,
  theirs: Visit,
) {
  require state.waits_follow_tickets(), state.tickets_are_in_order()
  require state.waiting.row(a) == some(mine), state.waiting.row(b) == some(theirs)
  require mine.ticket < theirs.ticket or mine.waiting_since < theirs.waiting_since

  // They can't even reach the maximum before I do.
  claim if is_overdue(mine, terms) or is_overdue(theirs, terms) {
    (position(state, a, terms) else 0) < (position(state, b, terms) else 0)
  }
}

proof fn positions_follow_the_order(state: State, terms: Terms, a: Text, b: Text) {
  claim if state.waiting.row(a) is some(x) and state.waiting.row(b) is some(y) {
    must_precede(x, y, terms) == (count_ahead(state, x, terms) < count_ahead(state, y, terms))
      and must_precede(y, x, terms) == (count_ahead(state, y, terms) < count_ahead(state, x, terms))
  }
}

pub proof fn no_position_is_shared(state: State, terms: Terms, a: Text, b: Text) {
  require state.tickets_are_in_order(), state.waiting.has(a), a != b
  claim position(state, a, terms) != position(state, b, terms)
}

pub proof fn no_position_is_missing(state: State, terms: Terms, n: Int) {
  require state.tickets_are_in_order(), 1 <= n <= state.waiting.size()
  claim position(state, line(state, terms)[n - 1].0, terms) == some(n)

  if line(state, terms) returns waiters { count_ahead_is_index(state, waiters, terms, n - 1) }
}

proof fn count_ahead_is_index(state: State, waiters: [Waiter], terms: Terms, at: Int) {
  require is_permutation(waiters, state.waiting.entries()), 0 <= at < waiters.size
  require every i in 0..at { must_precede(waiters[i].1, waiters[at].1, terms) }
  require every i in at..waiters.size { not must_precede(waiters[i].1, waiters[at].1, terms) }
  claim count_ahead(state, waiters[at].1, terms) == at

  count_join(waiters[..at], waiters[at..], it => must_precede(it.1, waiters[at].1, terms))
}

// The order of two students depends on nobody else, so it's the same whoever leaves or joins.
pub proof fn others_never_reorder_two(before: State, after: State, terms: Terms, a: Text, b: Text) {
  require before.waiting.has(a), before.waiting.has(b)
  require after.waiting.row(a) == before.waiting.row(a),
    after.waiting.row(b) == before.waiting.row(b)
  claim ((position(before, a, terms) else 0) < (position(before, b, terms) else 0))
    == ((position(after, a, terms) else 0) < (position(after, b, terms) else 0))

  // In both queues, which of them is ahead depends only on their own two visits.
  positions_follow_the_order(before, terms, a, b)
  positions_follow_the_order(after, terms, a, b)
}

// Whatever the hours are, I have the same position, wait and standing.
pub proof fn hours_move_nobody(state: State, hours: Hours, student: Text, now: Moment) {
  spec changed = State { ..state, hours }
  claim changed.terms_at(now) == state.terms_at(now)
  claim position(changed, student, state.terms_at(now))
    == position(state, student, state.terms_at(now))
}
