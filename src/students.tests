import tasks
import server/scenarios { anonymous, kill, start }
import ./clients { arrive, join, sign_up, with_server }

with scenarios

test "a student can't join twice, even after a crash" {
  with_server(() => {
    ann = arrive("ann")
    expect join(ann).status() == 409
    kill()
    start([])
    expect join(ann).contains("already_waiting")
  })
}

test "when a student joins from three tabs at once, only one succeeds" {
  with_server(() => {
    ann = sign_up("ann")
    statuses = simulate(only: [], () => tasks.map_index(3, _ => join(ann).status()))
    expect statuses.sorted() == [201, 409, 409]
  })
}

test "joining takes an account and a short question" {
  with_server(() => {
    expect join(anonymous()).status() == 401
    ann = sign_up("ann")
    for bad in ["", " \n\u{3000}", "é".repeat(501)] { expect join(ann, bad).status() == 400 }
    expect join(ann, "é".repeat(500)).status() == 201
  })
}
