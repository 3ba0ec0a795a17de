// Tests of what setting the machine's clock back does to those who are waiting. Time passes here by
// `wait`, since `move_clock` only changes the date.
import server/scenarios { TestClient, kill, move_clock, start, wait }
import ./clients {
  arrive, help_next, hire, instructor, join, positions, pull, set_course, standing_of, with_server,
}

with scenarios

// Returns Tara, and Ann, who has just joined as a returning student.
fn ann_returns(max_wait_minutes: Int) -> (TestClient, TestClient) {
  (tara, ann) = (hire("tara"), arrive("ann"))
  expect set_course(instructor(), max_wait_minutes).status() == 200
  expect help_next(tara) == "ann"
  expect join(ann).text_at("standing") == "returning"
  (tara, ann)
}

test "a student past the maximum wait isn't overtaken when the clock goes back" {
  with_server(() => {
    (tara, ann) = ann_returns(5)
    wait(6m)
    expect standing_of(ann) == "overdue"
    move_clock(-3m)
    bo = arrive("bo")
    expect positions([ann, bo]) == [1, 2] and standing_of(ann) == "overdue"
    expect pull(tara).text_at("student") == "ann"
  })
}

test "a wait outlasts the clock going back while the server is stopped" {
  with_server(() => {
    (_, ann) = ann_returns(5)
    wait(6m)
    kill()
    move_clock(-2h)
    start([])
    bo = arrive("bo")
    expect positions([ann, bo]) == [1, 2] and standing_of(ann) == "overdue"
  })
}

test "waits go on growing after the clock goes back, though nobody joins" {
  with_server(() => {
    (_, ann) = ann_returns(5)
    bo = arrive("bo")
    wait(4m)
    move_clock(-2h)
    expect positions([bo, ann]) == [1, 2]
    wait(75s)
    expect positions([ann, bo]) == [1, 2]
    expect standing_of(ann) == "overdue" and standing_of(bo) == "overdue"
  })
}
