import tasks
import server/scenarios { anonymous, kill, start }
import ./clients {
  arrive, hire, join, leave, log_in, positions, pull, refusal, sign_up, status_of, with_server,
}

with scenarios

test "a student can't join twice, even after a crash" {
  with_server(() => {
    ann = arrive("ann")
    expect join(ann).status() == 409
    kill()
    start([])
    expect join(ann).contains("already_waiting")
  })
}

test "when a student joins from three tabs at once, only one succeeds" {
  with_server(() => {
    ann = sign_up("ann")
    statuses = simulate(only: [], () => tasks.map_index(3, _ => join(ann).status()))
    expect statuses.sorted() == [201, 409, 409]
  })
}

test "a join that repeats its key changes nothing, and one with a new key finishes an open call" {
  with_server(() => {
    (tara, ann) = (hire("tara"), sign_up("ann").with_header("idempotency-key", "first"))
    statuses = simulate(only: [], () => tasks.map_index(3, _ => join(ann).status()))
    expect statuses == [201, 201, 201]
    _ = pull(tara)
    kill()
    start([])
    expect join(ann).status() == 201
    for edited in ["Why, though?", " "] { expect refusal(join(ann, edited)) == "409 key_reused" }
    expect status_of(ann) == "called"
    expect join(log_in("ann").with_header("idempotency-key", "second")).text_at("standing")
      == "returning"
  })
}

test "joining takes an account and a short question" {
  with_server(() => {
    expect join(anonymous()).status() == 401
    ann = sign_up("ann")
    for bad in ["", " \n\u{3000}", "é".repeat(501)] { expect join(ann, bad).status() == 400 }
    expect join(ann, "é".repeat(500)).status() == 201
  })
}

test "a question with nothing to see is refused, and any other is kept as typed" {
  with_server(() => {
    (tara, ann) = (hire("tara"), sign_up("ann"))
    for blank in ["\u{200B}", "\u{0}", " \u{FEFF}\n"] { expect join(ann, blank).status() == 400 }
    expect tara.get("/queue").int_at("waiting.size") == 0
    for question in ["?", "为什么", "a\u{200B}b"] {
      expect join(ann, question).status() == 201
      expect tara.get("/queue").text_at("waiting.0.question") == question
      _ = leave(ann)
    }
  })
}

test "a student sees their own place and question" {
  with_server(() => {
    (_, bo) = (arrive("ann"), sign_up("bo"))
    expect bo.get("/queue/me").body == `{"status":"not_in_queue","hours":"open"}`
    place = `{"status":"waiting","position":2,"queue_length":2,"standing":"first_timer","was_skipped":false,"question":"Why?","hours":"open"}`
    expect join(bo).body == place
    expect bo.get("/queue/me").body == place
  })
}

test "when a student leaves the others close up, and coming back means starting at the end" {
  with_server(() => {
    (cy, bo, ann) = (arrive("cy"), arrive("bo"), arrive("ann"))
    expect leave(bo).status() == 204
    expect status_of(bo) == "not_in_queue"
    expect leave(bo).status() == 404
    expect positions([cy, ann]) == [1, 2]
    expect join(bo).status() == 201
    expect positions([cy, ann, bo]) == [1, 2, 3]
  })
}

test "nothing that a student is sent has another's name or question" {
  with_server(() => {
    _ = arrive("zelda")
    bo = sign_up("bo")
    for reply in [join(bo), bo.get("/queue/me")] {
      expect reply.contains("Why?") and not reply.contains("zelda")
    }
  })
}
