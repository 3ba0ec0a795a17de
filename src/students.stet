// The routes by which a student joins the queue, sees their place in it and leaves.
import json { Json }
import server/http { Later, Request, Response, SignedIn }
import server/verbs { Verbs }
import ./machine_clock
import ./places { Place, place_of }
import ./queue
import ./state { database }
import ./streams
import ./visit { NewQuestion }

pub fn add_routes(edit router: http.Router<Text>) {
  router.write("POST /queue", join_queue)
  router.read("GET /queue/me", show_place)
  router.stream("GET /queue/me/events", stream_place)
  router.write("DELETE /queue/me", leave_queue)
}

data NewVisit is Json { question: NewQuestion }

// The question is read inside the write, so that whoever repeats an idempotency key learns that the
// first join stands, even if they've since made the question blank.
fn join_queue(caller: SignedIn<Text>, request: Request, new: Later<NewVisit>) -> Response {
  database.write(request, caller, (state, tx) => {
    now = machine_clock.for_order(tx)
    queue.join(edit state, tx.user_id, new.read().question, now)
    http.json_of(201, place_of(state, tx.user_id, now))
  })
}

fn show_place(caller: SignedIn<Text>, request: Request) -> Place {
  now = machine_clock.for_reading()
  database.read(request, state => place_of(state, caller.id, now))
}

// Sends the student's place at once, and again whenever it's different.
fn stream_place(caller: SignedIn<Text>, edit out: http.Stream, request: Request) {
  streams.send_changes(
    caller,
    edit out,
    request,
    look: snapshot => place_of(snapshot.state, caller.id, snapshot.now),
    event_for: (_, place) => streams.Event { name: "place", data: json.encode(place) },
  )
}

fn leave_queue(caller: SignedIn<Text>, request: Request) -> Response {
  database.write(request, caller, (state, tx) => {
    queue.leave(edit state, tx.user_id)
    http.empty(204)
  })
}
