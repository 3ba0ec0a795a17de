// The routes by which TAs see the queue, and by which they and kiosks work through it.
import error
import format { Flat }
import json { Json }
import server/http { Request, Response }
import server/jobs
import server/members { Members }
import server/saved_state { Tx }
import server/verbs { Verbs }
import ./access { Helper, Ta, name_of }
import ./hours { Hours }
import ./machine_clock
import ./order { Standing }
import ./positions { line }
import ./queue
import ./state { State, database }
import ./streams { Snapshot, take_snapshot }
import ./visit { Call }

pub fn add_routes(edit router: http.Router<Text>) {
  router.read("GET /queue", show_queue)
  router.stream("GET /queue/events", stream_queue)
  router.with(access.open_to_kiosks, group => {
    group.write("POST /calls", pull_next)
    group.write("POST /calls/:id/finish", finish_call)
    group.write("POST /calls/:id/skip", skip_call)
    group.write("POST /calls/:id/hand_back", hand_back_call)
  })

  router.background(() => {
    jobs.when_due(database, state => state.calls.times(it => it.lapses), finish_lapsed_call)
  })
}

data WaiterView is Json {
  position: Int,
  student: Text,
  question: Text,
  standing: Standing,
  waiting_since: Moment,
  was_skipped: Bool,
}

data CallView is Json {
  id: Text,
  student: Text,
  question: Text,
  called_by: Text,
  called_at: Moment,
}

data QueueView is Json { waiting: List<WaiterView>, calls: List<CallView>, hours: Flat<Hours> }

fn call_view(everyone: Members, student: Str, call: Call) -> CallView {
  CallView {
    id: call.id,
    student: name_of(everyone, student),
    question: call.visit.question,
    called_by: call.by.name,
    called_at: call.at,
  }
}

fn queue_view(snapshot: Snapshot) -> QueueView {
  Snapshot { state, now, everyone } = snapshot
  terms = state.terms_at(now)

  var waiting = List<WaiterView>()
  for index, (student, visit) in line(state, terms) {
    waiting.push(WaiterView {
      position: index + 1,
      student: name_of(everyone, student),
      question: visit.question,
      standing: order.standing(visit, terms),
      waiting_since: state.wait_clock.to_machine_time(visit.waiting_since),
      was_skipped: visit.was_skipped,
    })
  }

  calls = state.calls.all().to_list().map(((student, call)) => call_view(everyone, student, call))
  hours = Flat(state.hours.at(now))
  QueueView { waiting, calls: calls.sorted_by(call => call.called_at), hours }
}

fn show_queue(_: Ta) -> QueueView { queue_view(take_snapshot()) }

// Two snapshots with the same outline have the same view, since a wait or a call is never edited.
// A stream compares these, as a full queue's view is too large to build every second.
data Outline { ranks: List<(Int, Int)>, calls: List<Text>, clock_ahead: Duration, hours: Hours }

fn outline_of(state: State, now: Moment) -> Outline {
  terms = state.terms_at(now)
  Outline {
    ranks: state.waiting.all().map(row => row.read(visit => order.rank(visit, terms))),
    calls: state.calls.all().map(row => row.read(call => copy call.id)),
    clock_ahead: state.wait_clock.ahead,
    hours: state.hours.at(now),
  }
}

// Sends the queue at once, and again whenever it's different.
fn stream_queue(ta: Ta, edit out: http.Stream, request: Request) {
  streams.send_changes(
    ta.caller,
    edit out,
    request,
    look: snapshot => {
      access.permit_to_watch(snapshot.everyone, ta.caller.id)
      outline_of(snapshot.state, snapshot.now)
    },
    event_for: (snapshot, _) => queue_event(snapshot),
  )
}

// The id is the server's time, so that a page needn't trust its own clock to time waits.
fn queue_event(snapshot: Snapshot) -> streams.Event {
  clock = snapshot.state.wait_clock
  id = "{clock.to_machine_time(clock.time_at(snapshot.now))}"
  streams.Event { name: "queue", id, data: json.encode(queue_view(snapshot)) }
}

fn pull_next(helper: Helper, request: Request) -> Response {
  database.write(request, helper.caller, (state, tx) => {
    by = helper.as_puller(tx)
    (student, call) = queue.pull(edit state, tx.new_id(), by, machine_clock.for_order(tx))
    http.json_of(201, call_view(tx.members, student, call))
  })
}

fn finish_call(helper: Helper, request: Request, id: Str) -> Response {
  database.write(request, helper.caller, (state, tx) => {
    student = access.student_in_call(state, tx, id)
    queue.finish(edit state, student)
    http.empty(204)
  })
}

fn finish_lapsed_call(edit state: State, edit tx: Tx, student: Str) {
  // The clock may have been set back since the call was found. The job is then tried again.
  if machine_clock.for_deadline(tx) < error.found(state.calls.get(student)).lapses_at() {
    fail error.conflict(code: "not_lapsed")
  }

  queue.finish(edit state, student)
}

data SkipView is Json { outcome: queue.Skipped }

fn skip_call(helper: Helper, request: Request, id: Str) -> Response {
  database.write(request, helper.caller, (state, tx) => {
    student = access.student_in_call(state, tx, id)
    outcome = queue.skip(edit state, student, machine_clock.for_order(tx))
    http.json_of(200, SkipView { outcome })
  })
}

data HandBackView is Json { outcome: queue.HandedBack }

fn hand_back_call(helper: Helper, request: Request, id: Str) -> Response {
  database.write(request, helper.caller, (state, tx) => {
    student = access.student_in_call(state, tx, id)
    http.json_of(200, HandBackView { outcome: queue.hand_back(edit state, student) })
  })
}
