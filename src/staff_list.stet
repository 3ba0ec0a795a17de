// The routes by which TAs see who is waiting, and which calls are open.
import format { Flat }
import json { Json }
import server/http { Request }
import server/verbs { Verbs }
import ./access { Ta, name_of }
import ./calls { CallView, call_view }
import ./hours { Hours }
import ./order { Standing }
import ./positions { line }
import ./state { State }
import ./streams { Snapshot, take_snapshot }

pub fn add_routes(edit router: http.Router<Text>) {
  router.read("GET /queue", show_queue)
  router.stream("GET /queue/events", stream_queue)
}

data WaiterView is Json {
  position: Int,
  student: Text,
  question: Text,
  standing: Standing,
  waiting_since: Moment,
  was_skipped: Bool,
}

data QueueView is Json { waiting: List<WaiterView>, calls: List<CallView>, hours: Flat<Hours> }

fn queue_view(snapshot: Snapshot) -> QueueView {
  Snapshot { state, now, everyone } = snapshot
  terms = state.terms_at(now)

  var waiting = List<WaiterView>()
  for index, (student, visit) in line(state, terms) {
    waiting.push(WaiterView {
      position: index + 1,
      student: name_of(everyone, student),
      question: visit.question,
      standing: order.standing(visit, terms),
      waiting_since: state.wait_clock.to_machine_time(visit.waiting_since),
      was_skipped: visit.was_skipped,
    })
  }

  calls = state.calls.all().to_list().map(((student, call)) => call_view(everyone, student, call))
  hours = Flat(state.hours.at(now))
  QueueView { waiting, calls: calls.sorted_by(call => call.called_at), hours }
}

fn show_queue(_: Ta) -> QueueView { queue_view(take_snapshot()) }

// Two snapshots with the same outline have the same view, since a wait or a call is never edited.
// A stream compares these, as a full queue's view is too large to build every second.
data Outline { ranks: List<(Int, Int)>, calls: List<Text>, clock_ahead: Duration, hours: Hours }

fn outline_of(state: State, now: Moment) -> Outline {
  terms = state.terms_at(now)
  Outline {
    ranks: state.waiting.all().map(row => row.read(visit => order.rank(visit, terms))),
    calls: state.calls.all().map(row => row.read(call => copy call.id)),
    clock_ahead: state.wait_clock.ahead,
    hours: state.hours.at(now),
  }
}

// Sends the queue at once, and again whenever it's different.
fn stream_queue(ta: Ta, edit out: http.Stream, request: Request) {
  streams.send_changes(
    ta.caller,
    edit out,
    request,
    look: snapshot => {
      access.permit_to_watch(snapshot.everyone, ta.caller.id)
      outline_of(snapshot.state, snapshot.now)
    },
    event_for: (snapshot, _) => queue_event(snapshot),
  )
}

// The id is the server's time, so that a page needn't trust its own clock to time waits.
fn queue_event(snapshot: Snapshot) -> streams.Event {
  clock = snapshot.state.wait_clock
  id = "{clock.to_machine_time(clock.time_at(snapshot.now))}"
  streams.Event { name: "queue", id, data: json.encode(queue_view(snapshot)) }
}
