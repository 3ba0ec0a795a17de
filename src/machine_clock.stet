// The machine's time, for a change to the queue. `tx.now` stands still through a step back of up to
// a minute, while pages go by `Clock.now()`, so a change that went by it would disagree with them.
import server/saved_state { Tx }

// In whole milliseconds, as `tx.now` is. That's the answer unless it's standing still.
pub fn time_of(tx: Tx) -> Moment {
  claim could_be_time_of(tx, result)

  now = Moment.from_ms(Clock.now().ms())
  if could_be_time_of(tx, now) { now } else { tx.now }
}

// The store's rules can't see what a change read from the clock, so they ask this of the time that
// it saved.
pub fn could_be_time_of(tx: Tx, time: Moment) -> Bool { tx.now - 1m <= time <= tx.now }
