// The routes by which TAs and kiosks pull students, and end their calls.
import json { Json }
import server/http { Request, Response }
import server/members { Members }
import server/verbs { Verbs }
import ./access { Helper, name_of }
import ./machine_clock
import ./queue
import ./state { database }
import ./visit { Call }

pub fn add_routes(edit router: http.Router<Text>) {
  router.with(access.open_to_kiosks, group => {
    group.write("POST /calls", pull_next)
    group.write("POST /calls/:id/finish", finish_call)
    group.write("POST /calls/:id/skip", skip_call)
    group.write("POST /calls/:id/hand_back", hand_back_call)
  })
}

pub data CallView is Json {
  id: Text,
  student: Text,
  question: Text,
  called_by: Text,
  called_at: Moment,
}

pub fn call_view(everyone: Members, student: Str, call: Call) -> CallView {
  CallView {
    id: call.id,
    student: name_of(everyone, student),
    question: call.visit.question,
    called_by: call.by.name,
    called_at: call.at,
  }
}

fn pull_next(helper: Helper, request: Request) -> Response {
  database.write(request, helper.caller, (state, tx) => {
    by = helper.as_puller(tx)
    (student, call) = queue.pull(edit state, tx.new_id(), by, machine_clock.for_order(tx))
    http.json_of(201, call_view(tx.members, student, call))
  })
}

fn finish_call(helper: Helper, request: Request, id: Str) -> Response {
  database.write(request, helper.caller, (state, tx) => {
    student = access.student_in_call(state, tx, id)
    queue.finish(edit state, student)
    http.empty(204)
  })
}

data SkipView is Json { outcome: queue.Skipped }

fn skip_call(helper: Helper, request: Request, id: Str) -> Response {
  database.write(request, helper.caller, (state, tx) => {
    student = access.student_in_call(state, tx, id)
    outcome = queue.skip(edit state, student, machine_clock.for_order(tx))
    http.json_of(200, SkipView { outcome })
  })
}

data HandBackView is Json { outcome: queue.HandedBack }

fn hand_back_call(helper: Helper, request: Request, id: Str) -> Response {
  database.write(request, helper.caller, (state, tx) => {
    student = access.student_in_call(state, tx, id)
    http.json_of(200, HandBackView { outcome: queue.hand_back(edit state, student) })
  })
}
