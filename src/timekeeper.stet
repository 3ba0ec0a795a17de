// The work that no request asks for. It saves what the passing of time has done to waits, calls and
// the hours, so that setting the machine's clock back can't undo it.
import error
import tasks
import server/http
import server/jobs
import server/rules
import server/saved_state { Tx }
import ./machine_clock
import ./queue
import ./state { State, database }

pub fn add_tasks(edit router: http.Router<Text>) {
  router.background(() => keep_time())
  router.background(() => save_closings())
  router.background(() => {
    jobs.when_due(database, state => state.calls.times(it => it.lapses), finish_lapsed_call)
  })
}

// Well under the 10 seconds that a wait may lose, to leave time for a slow disk.
const time_between_saves = 2s

// What the wait clock and the steady clock showed at one instant. The steady clock can't be set,
// but it starts again with the server.
data Reading { time: Moment, steady: MonotonicTime }

// Saves the wait clock while anyone is waiting, so that setting the machine's clock back can only
// cost them the time since the last save. If the server keeps running, they get that back too.
// Those in calls count as waiting, since they may be handed back.
// This can't be a job, since jobs are timed by the machine's clock.
fn keep_time() {
  var last: Reading? = none
  loop {
    last = if is_anyone_here(database.state()) { save_clock(last) } else { none }
    if tasks.sleep(time_between_saves) is not :woke { return }
  }
}

fn is_anyone_here(state: State) -> Bool { state.waiting.size() > 0 or state.calls.size() > 0 }

// If the save fails, this returns `last`, so that the next one makes up for it.
fn save_clock(last: Reading?) -> Reading? {
  database.change(rules.no_caller(), (state, tx) => {
    tx.allow_when_full()
    (now, steady) = (machine_clock.for_order(tx), Clock.monotonic())
    state.wait_clock = match last {
      some(reading) => state.wait_clock.caught_up(now, reading.time + (steady - reading.steady))
      none => state.wait_clock.saved_at(now)
    }

    Reading { time: state.wait_clock.latest, steady }
  }) catch e {
    Log.line("couldn't save the wait clock: {e}")
    return last
  }
}

// Hours are closed from their closing time whether or not that's saved. Saving it keeps them closed
// if the clock is then set back.
fn save_closings() {
  loop {
    (hours, now) = (database.state().hours, machine_clock.for_reading())
    if hours.at(now) != hours { save_closing() }

    // The clock or the closing time may change during a long sleep.
    time_left = hours.at(now).closes_at.map(time => time - now) else forever
    if tasks.sleep(min(time_left, time_between_saves)) is not :woke { return }
  }
}

fn save_closing() {
  database.change(rules.no_caller(), (state, tx) => {
    tx.allow_when_full()
    state.hours = state.hours.at(machine_clock.for_deadline(tx))
  }) catch e {
    Log.line("couldn't save that the hours have closed: {e}")
  }
}

fn finish_lapsed_call(edit state: State, edit tx: Tx, student: Str) {
  // The clock may have been set back since the call was found. The job is then tried again.
  if machine_clock.for_deadline(tx) < error.found(state.calls.get(student)).lapses_at() {
    fail error.conflict(code: "not_lapsed")
  }

  queue.finish(edit state, student)
}
