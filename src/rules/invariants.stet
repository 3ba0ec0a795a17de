// Facts about all of the rows, for the proofs that rest on rows that a change doesn't touch. A new
// server starts with them, and every change keeps them. A rule that rests on one is guarded, and
// then proved on the condition that the fact held before.
part of state

pub proof fn new_state_is_valid() {
  claim State {}.is_empty_if_ended()
  claim State {}.no_wait_outlasts_its_hours()
  claim State {}.tickets_are_in_order()
  claim State {}.waits_follow_tickets()
  claim State {}.visits_have_their_helps()
}

spec fn State.has_valid_visits(self) -> Bool {
  @tickets_are_in_order() and @visits_have_their_helps()
}

pub fn State.is_empty_if_ended(self) -> Bool { @hours.phase != :ended or @waiting.size() == 0 }

// Nobody is waiting with a ticket from before the hours were last ended.
pub spec fn State.no_wait_outlasts_its_hours(self) -> Bool {
  @first_ticket <= @next_ticket and every student: Text {
    if @waiting.row(student) is some(visit) { @first_ticket <= visit.ticket }
  }
}

// A student who is in a call may be handed back, so the facts about tickets cover them too.
spec fn State.visit_of(self, student: Text) -> Visit? {
  @waiting.row(student) else @calls.row(student)?.visit
}

// No two students share a ticket, and the next one is later than all of theirs.
pub spec fn State.tickets_are_in_order(self) -> Bool {
  every a: Text {
    if @visit_of(a) is some(visit) {
      visit.ticket < @next_ticket and every b: Text {
        if a != b and @visit_of(b) is some(other) { other.ticket != visit.ticket }
      }
    }
  }
}

// Whoever has the earlier ticket has waited at least as long.
pub spec fn State.waits_follow_tickets(self) -> Bool {
  every a: Text {
    if @visit_of(a) is some(visit) {
      visit.waiting_since <= @wait_clock.latest and every b: Text {
        if @visit_of(b) is some(later) and visit.ticket < later.ticket {
          visit.waiting_since <= later.waiting_since
        }
      }
    }
  }
}

// Each student has at most one visit, and its `helps` is the table's.
pub spec fn State.visits_have_their_helps(self) -> Bool {
  every student: Text {
    match (@waiting.row(student), @calls.row(student)) {
      (some(visit), none) => visit.helps == @helps.row(student)
      (none, some(call)) => call.visit.helps == @helps.row(student)
      (some(_), some(_)) => false
      (none, none) => true
    }
  }
}
