// The routes by which a student joins the queue.
import json { Json }
import server/http { Request, Response, SignedIn }
import server/verbs { Verbs }
import ./queue
import ./state { database }
import ./visit { Question }

pub fn add_routes(edit router: http.Router<Text>) { router.write("POST /queue", join_queue) }

data NewVisit is Json { question: Question }

fn join_queue(caller: SignedIn<Text>, request: Request, new: NewVisit) -> Response {
  database.write(request, caller, (state, tx) => {
    queue.join(edit state, tx.user_id, new.question, tx.now)
    http.empty(201)
  })
}
