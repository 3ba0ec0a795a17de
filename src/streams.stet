// The event stream that keeps a page up to date, whether it's a student's or the staff's.
import error
import sse  // only for `Event`, the type in which `updates.stream` takes what it sends
import server/http { Request, SignedIn }
import server/members { Members }
import server/rules
import server/updates
import ./machine_clock
import ./state { State, database }

// The order also changes with no save, when someone reaches the maximum wait or a new day begins,
// and so do the hours at their closing time. A stream looks again at each heartbeat, so that sets
// how soon a page shows it.
const options = updates.Options { heartbeat: 1s, max_per_caller: 10 }

// A stream's functions can't read the clock or the members, so they're given them with the state.
pub data Snapshot { state: Frozen<State>, now: Moment, everyone: Frozen<Members> }

// The members are read last. They then include everyone in the queue, and show any loss of a role
// or a session that came before what the rest shows.
pub fn take_snapshot() -> Snapshot {
  Snapshot {
    state: database.state(),
    now: machine_clock.for_reading(),
    everyone: database.members(),
  }
}

pub type Event = sse.Event

// Sends an event at once, and again whenever `look` returns something different. If `look` fails,
// the stream ends.
pub fn send_changes<T: Copy + Equal + Owned>(
  caller: SignedIn<Text>,
  edit out: http.Stream,
  request: Request,
  look: pure fn(Snapshot) -> T fails error.Error,
  event_for: pure fn(Snapshot, T) -> Event fails error.Error,
) {
  nothing_sent: T? = none
  updates.stream(
    request,
    rules.caller(caller),
    options,
    edit out,
    nothing_sent,
    () => {
      snapshot = take_snapshot()
      everyone = copy snapshot.everyone
      (Frozen.of(snapshot), everyone)
    },
    (snapshot, last_sent, events) => {
      seen = look(snapshot)
      if last_sent != some(seen) {
        events.push(event_for(snapshot, seen))
        last_sent = seen
      }

      :wait
    },
  )
}
