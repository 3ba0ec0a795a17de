// Whether students may join the queue.
import json { Json }

// Those who are waiting stay while the hours are closed. Once they're ended, nobody waits.
pub type Phase = open | closed | ended
pub Phase is Json

// `closes_at` is by the machine's clock. It may have passed since this was saved, so ask `at`.
pub data Hours { phase: Phase, closes_at: Moment? = none } where closes_at is none or phase == :open

pub Hours is Json { phase as "hours" }

pub type OpenMinutes = Int where 1 <= it <= 24 * 60

pub fn Hours.at(self, now: Moment) -> Hours {
  if @closes_at is some(time) and now >= time { Hours { phase: :closed } } else { self }
}

// For claims. It calls none of the code, so that it can't share its slips.
pub spec fn are_open(hours: Hours, now: Moment) -> Bool {
  match hours.closes_at {
    some(time) => now < time
    none => hours.phase == :open
  }
}
