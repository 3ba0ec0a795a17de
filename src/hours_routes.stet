// The routes by which TAs open, close and end the hours.
import format { Flat }
import json { Json }
import server/http { Body, Later, Request, Response }
import server/verbs { Verbs }
import ./access { Ta }
import ./hours { Hours, OpenMinutes }
import ./machine_clock
import ./queue
import ./state { database }

pub fn add_routes(edit router: http.Router<Text>) {
  router.write("POST /hours/open", open_hours)
  router.write("POST /hours/close", close_hours)
  router.write("POST /hours/end", end_hours)
}

data Opening { minutes: OpenMinutes? = none }
Opening is Json { null_is_none = false }

// The body may be left out.
fn open_hours(ta: Ta, request: Request, body: Body, opening: Later<Opening>) -> Response {
  minutes = if body.bytes.is_empty() { none } else { opening.read().minutes }
  database.write(request, ta.caller, (state, tx) => {
    access.permit_ta(tx)

    // Unlike a pull, this goes by the store's time, since the rules judge a reopening and a saved
    // closing by that. So just after a small step back, the hours can last up to a minute too long.
    queue.open_hours(edit state, minutes, machine_clock.for_deadline(tx))
    http.json_of(200, state.hours)
  })
}

fn close_hours(ta: Ta, request: Request) -> Response {
  database.write(request, ta.caller, (state, tx) => {
    access.permit_ta(tx)
    queue.close_hours(edit state)
    http.json_of(200, state.hours)
  })
}

data EndView is Json { hours: Flat<Hours>, sent_home: Int }

fn end_hours(ta: Ta, request: Request) -> Response {
  database.write(request, ta.caller, (state, tx) => {
    access.permit_ta(tx)
    sent_home = queue.end_hours(edit state)
    http.json_of(200, EndView { hours: Flat(state.hours), sent_home })
  })
}
