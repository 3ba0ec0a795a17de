// Routes and jobs get the time here. Throughout the program, `now` is the machine's time, and never
// the wait clock's (wait_clock.stet).
//
// The three readings below agree unless the machine's clock has just been set back by up to a
// minute. `Clock.now()` follows such a step, but the store's time for a change, `tx.now`, stands
// still until the clock has caught up. So `tx.now` can be up to a minute ahead.
import server/saved_state { Tx }

// For reading the state, as a page does.
pub fn for_reading() -> Moment { Clock.now() }

// For a pull, a join, a skip or a save of the wait clock. These follow the clock as pages do, so
// that the student who is shown as number 1 is the one who is pulled.
pub fn for_order(tx: Tx) -> Moment {
  claim could_have_shown(tx, result)

  // `tx.now` has only whole milliseconds, and this mustn't be later.
  now = Moment.from_ms(Clock.now().ms())

  // If the clock has moved out of that range since the change began, the rules would refuse it.
  if could_have_shown(tx, now) { now } else { tx.now }
}

// For setting or saving a closing time, and for whether a call's hour is up. The store's rules
// judge those by `tx.now`, so a change has to as well.
pub fn for_deadline(tx: Tx) -> Moment { tx.now }

// Whether the machine's clock could have shown this time as the change began. The store's rules
// can't read the clock, so this is all that they can ask of a time that the change saved.
pub fn could_have_shown(tx: Tx, time: Moment) -> Bool { tx.now - 1m <= time <= tx.now }
