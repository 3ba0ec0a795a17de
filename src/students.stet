// The routes by which a student joins the queue, sees their place in it and leaves.
import json { Json }
import sse  // only for `Event`, the type in which `updates.stream` takes what it sends
import server/http { Later, Request, Response, SignedIn }
import server/rules
import server/updates
import server/verbs { Verbs }
import ./blank { is_blank }
import ./machine_clock
import ./places { Place, place_of }
import ./queue
import ./state { State, database }
import ./visit { Question }

pub fn add_routes(edit router: http.Router<Text>) {
  router.write("POST /queue", join_queue)
  router.read("GET /queue/me", show_place)
  router.stream("GET /queue/me/events", stream_place)
  router.write("DELETE /queue/me", leave_queue)
}

// A saved question may be blank, if an older build took it, so only a new one is held to this.
type NewQuestion = Question where not is_blank(it), "can't be blank"

data NewVisit is Json { question: NewQuestion }

// The question is read inside the write, so that whoever repeats an idempotency key learns that the
// first join stands, even if they've since made the question blank.
fn join_queue(caller: SignedIn<Text>, request: Request, new: Later<NewVisit>) -> Response {
  database.write(request, caller, (state, tx) => {
    now = machine_clock.for_order(tx)
    queue.join(edit state, tx.user_id, new.read().question, now)
    http.json_of(201, place_of(state, tx.user_id, now))
  })
}

fn show_place(caller: SignedIn<Text>, request: Request) -> Place {
  now = machine_clock.for_reading()
  database.read(request, state => place_of(state, caller.id, now))
}

// The order also changes with no save, when someone reaches the maximum wait or a new day begins,
// and so do the hours at their closing time. A stream looks again at each heartbeat, so that sets
// how soon a page shows it.
pub const stream_options = updates.Options { heartbeat: 1s, max_per_caller: 10 }

// A stream's function can't read the clock, so it's given the time along with the state.
data Snapshot { state: Frozen<State>, now: Moment }

// Sends the student's place at once, and again whenever it's different.
fn stream_place(caller: SignedIn<Text>, edit out: http.Stream, request: Request) {
  nothing_sent: Place? = none
  updates.stream(
    request,
    rules.caller(caller),
    stream_options,
    edit out,
    nothing_sent,
    () => (
      Frozen.of(Snapshot { state: database.state(), now: machine_clock.for_reading() }),
      database.members(),
    ),
    (snapshot, last_sent, events) => {
      place = place_of(snapshot.state, caller.id, snapshot.now)
      if last_sent != some(place) {
        events.push(sse.Event { name: "place", data: json.encode(place) })
        last_sent = place
      }

      :wait
    },
  )
}

fn leave_queue(caller: SignedIn<Text>, request: Request) -> Response {
  database.write(request, caller, (state, tx) => {
    queue.leave(edit state, tx.user_id)
    http.empty(204)
  })
}
