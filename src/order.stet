// The fair order of the queue. It changes as time passes, so it's worked out when it's needed and
// never stored.
import json { Json }
import ./course { Day }
import ./helps { was_helped_on }
import ./visit { Visit }

// A student's id, and their visit.
pub type Waiter = (Text, Visit)

// All that the order depends on, apart from who is waiting.
pub data Terms { wait_clock_time: Moment, today: Day, max_wait: Duration }

// These are listed in the order that they're seen.
pub type Standing = overdue | first_timer | returning
pub Standing is Json

pub fn standing(visit: Visit, terms: Terms) -> Standing {
  claim (result == :overdue) == is_overdue(visit, terms)
  claim (result == :returning) == (not is_overdue(visit, terms) and was_helped_today(visit, terms))

  if terms.wait_clock_time - visit.waiting_since >= terms.max_wait { return :overdue }

  is_back = visit.helps is some(earlier) and earlier.has_any_on(terms.today)
  if is_back { :returning } else { :first_timer }
}

// The spec's own terms, for claims. They call none of the code, so that they can't share its slips.
pub spec fn is_overdue(visit: Visit, terms: Terms) -> Bool {
  (terms.wait_clock_time - visit.waiting_since).micros() >= terms.max_wait.micros()
}

pub spec fn was_helped_today(visit: Visit, terms: Terms) -> Bool {
  was_helped_on(visit.helps, terms.today)
}

pub spec fn must_precede(a: Visit, b: Visit, terms: Terms) -> Bool {
  if is_overdue(a, terms) != is_overdue(b, terms) { return is_overdue(a, terms) }
  if not is_overdue(a, terms) and was_helped_today(a, terms) != was_helped_today(b, terms) {
    return was_helped_today(b, terms)
  }

  a.ticket < b.ticket
}

// A lower rank is seen sooner.
pub fn rank(visit: Visit, terms: Terms) -> (Int, Int) {
  (Int(standing(visit, terms)), visit.ticket)
}

// Returns the waiters in the order that they'd be seen.
pub fn line_up(waiters: [Waiter], terms: Terms) -> List<Waiter> {
  claim is_permutation(result, waiters)
  claim every j in 0..result.size {
    every i in 0..j { not must_precede(result[j].1, result[i].1, terms) }
  }

  // Nobody who has waited the maximum is behind someone who came later.
  claim every j in 0..result.size {
    every i in 0..j {
      if is_overdue(result[j].1, terms) { result[i].1.ticket <= result[j].1.ticket }
    }
  }

  waiters.sorted_by(((_, visit)) => rank(visit, terms))
}
