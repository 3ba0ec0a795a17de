// Tests of who is first, and who was helped today, when the machine's clock is wrong.
import server/scenarios { TestClient, move_clock, wait }
import ./clients {
  arrive, hand_back, help_next, hire, join, positions, pull, standing_of, with_server,
}

with scenarios

// Sets the clock to this long after the midnight that began the scene's first day.
fn set_clock(time: Duration) {
  move_clock(Moment.from_seconds(1_803_859_200) + time - Clock.now())
}

fn listed(ta: TestClient) -> List<Text> {
  board = ta.get("/queue")
  List.filled_by(board.int_at("waiting.size"), i => board.text_at("waiting.{i}.student"))
}

test "number 1 is pulled after the clock steps back across midnight" {
  with_server(() => {
    set_clock(23h + 55m)
    (tara, ann) = (hire("tara"), arrive("ann"))
    expect help_next(tara) == "ann" and join(ann).status() == 201
    bo = arrive("bo")
    wait(5m + 10s)
    expect positions([ann, bo]) == [1, 2]
    move_clock(-50s)
    wait(3s)
    expect positions([bo, ann]) == [1, 2] and listed(tara) == ["bo", "ann"]
    call = pull(tara)
    expect call.text_at("student") == "bo"
      and call.text_at("called_at").starts_with("2027-03-01T23:59")
    expect hand_back(tara, call).status() == 200

    wait(67s)
    expect positions([ann, bo]) == [1, 2] and standing_of(ann) == "first_timer"
    expect pull(tara).text_at("student") == "ann"
  })
}
