// The routes by which a student joins the queue, sees their place in it and leaves.
import json { Json }
import server/http { Request, Response, SignedIn }
import server/verbs { Verbs }
import ./places { Place, place_of }
import ./queue
import ./state { database }
import ./visit { Question }

pub fn add_routes(edit router: http.Router<Text>) {
  router.write("POST /queue", join_queue)
  router.read("GET /queue/me", show_place)
  router.write("DELETE /queue/me", leave_queue)
}

data NewVisit is Json { question: Question }

fn join_queue(caller: SignedIn<Text>, request: Request, new: NewVisit) -> Response {
  database.write(request, caller, (state, tx) => {
    queue.join(edit state, tx.user_id, new.question, tx.now)
    http.json_of(201, place_of(state, tx.user_id, tx.now))
  })
}

fn show_place(caller: SignedIn<Text>, request: Request) -> Place {
  now = Clock.now()
  database.read(request, state => place_of(state, caller.id, now))
}

fn leave_queue(caller: SignedIn<Text>, request: Request) -> Response {
  database.write(request, caller, (state, tx) => {
    queue.leave(edit state, tx.user_id)
    http.empty(204)
  })
}
