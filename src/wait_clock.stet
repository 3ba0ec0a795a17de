// The clock by which waits are timed. It moves with the machine's, but never shows less than
// `latest`, the time when it was last saved. If the machine's is set back, it stands there until
// its next save, and then carries on. Each arrival saves it, and so does timekeeper.stet.
import server/store

// `ahead` is how far this clock was ahead of the machine's when it was last saved.
pub data WaitClock { ahead: Duration = 0s, latest: Moment = Moment.epoch() }

// Only arrivals used to save this clock. `latest` has kept its saved name from then, so that older
// data opens.
pub WaitClock is store.Row { latest as "latest_arrival" }

// `now` is the machine's time.
pub fn WaitClock.time_at(self, now: Moment) -> Moment {
  claim result >= @latest
  claim if @ahead == 0s and now >= @latest { result == now }

  max(now + @ahead, @latest)
}

pub fn WaitClock.saved_at(self, now: Moment) -> WaitClock {
  claim result.latest == @time_at(now) and result.time_at(now) == @time_at(now)

  WaitClock.showing(@time_at(now), now)
}

pub fn WaitClock.showing(time: Moment, now: Moment) -> WaitClock {
  WaitClock { ahead: time - now, latest: time }
}

// Two clocks are never read at quite the same instant. Making up every small difference between
// them would have this one creep ahead.
const least_lag_made_up = 100ms

// Like `saved_at`, but also makes up any time that the machine's clock has lost. `counted` is what
// this clock should show by now, going by the steady one.
pub fn WaitClock.caught_up(self, now: Moment, counted: Moment) -> WaitClock {
  claim result.latest == @time_at(now) or result.latest == counted
  claim result.latest >= @time_at(now) and counted - result.latest < 100ms

  if counted - @time_at(now) < least_lag_made_up { return @saved_at(now) }
  WaitClock.showing(counted, now)
}

pub fn WaitClock.to_machine_time(self, time: Moment) -> Moment { time - @ahead }

// The machine's time when this clock was last saved.
pub fn WaitClock.last_saved_at(self) -> Moment { @to_machine_time(@latest) }

// A wait is timed exactly, whatever was done to the machine's clock before it began, and however
// often this one has been saved since. The last `require` only leaves out dates thousands of years
// away.
pub proof fn keeps_pace(clock: WaitClock, began: Moment, saved: Moment, now: Moment) {
  require began <= saved <= now
  require clock.time_at(began).micros() + (now - began).micros() < 1 << 59

  spec started = clock.saved_at(began)
  claim started.time_at(now) - started.latest == now - began
  claim started.saved_at(saved).ahead == started.ahead
}
