// The clock by which waits are timed. It's the machine's, until that is set back to before the
// latest arrival. It then stands at that arrival's time, and carries on from there at the next one.
// So whoever came first has always waited longest.

pub data WaitClock { ahead: Duration = 0s, latest_arrival: Moment = Moment.epoch() }

// `now` is the machine's time.
pub fn WaitClock.time_at(self, now: Moment) -> Moment {
  claim result >= @latest_arrival
  claim if @ahead == 0s and now >= @latest_arrival { result == now }

  max(now + @ahead, @latest_arrival)
}

pub fn WaitClock.after_arrival(self, now: Moment) -> WaitClock {
  claim result.latest_arrival == @time_at(now) and result.time_at(now) == @time_at(now)

  time = @time_at(now)
  WaitClock { ahead: time - now, latest_arrival: time }
}

pub fn WaitClock.to_machine_time(self, time: Moment) -> Moment { time - @ahead }

// A wait is timed exactly, whatever was done to the machine's clock before it began, and whoever
// has arrived since. The last `require` only leaves out dates thousands of years away.
pub proof fn keeps_pace(clock: WaitClock, began: Moment, arrival: Moment, now: Moment) {
  require began <= arrival <= now
  require clock.time_at(began).micros() + (now - began).micros() < 1 << 59

  spec started = clock.after_arrival(began)
  claim started.time_at(now) - started.latest_arrival == now - began
  claim started.after_arrival(arrival).ahead == started.ahead
}
