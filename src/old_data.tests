// Opens test/old_data, which the build of commit 3441f81 saved at 20:05 UTC on 2027-01-07. Bo, Cy
// and Di had been helped. Then Cy was called again, and Bo and Ann joined. Ann's question is
// U+200B, Cy's is a NUL, and a kiosk's label is U+200B.
import server/scenarios { TestClient, kill, move_clock, start }
import ./clients { hand_back, help_next, join, log_in, pull, reset_password, set_clock, skip }
import ./main

with scenarios

const state_0: [u8] = embed "../test/old_data/state.0"
const state_1: [u8] = embed "../test/old_data/state.1"
const state_end: [u8] = embed "../test/old_data/state.end"

// A test's passwords never match real hashes, so this adds an instructor, who can reset them.
fn with_old_data(scene: fn(TestClient)) {
  files = [("data/state.0", state_0), ("data/state.1", state_1), ("data/state.end", state_end)]
  settings = ["INSTRUCTOR_NAME=dean", "INSTRUCTOR_PASSWORD=dean password"]
  scenarios.run(main.main, autostart: false, settings: settings, files: files, () => {
    set_clock("2027-01-07T20:06:00Z")
    start([])
    scene(log_in("dean"))
  })
}

test "a blank question or label in older data still works" {
  with_old_data(dean => {
    expect dean.get("/kiosks").text_at("kiosks.0.label") == "\u{200B}"
    expect dean.get("/queue").text_at("calls.0.question") == "\u{0}"
    expect hand_back(dean, pull(dean)).text_at("outcome") == "handed_back"
    call = pull(dean)
    expect call.text_at("student") == "ann" and skip(dean, call).text_at("outcome") == "sent_back"
    kill()
    start([])
    expect pull(dean).text_at("question") == "\u{200B}"
  })
}

test "everyone in older data keeps their place and their help" {
  with_old_data(dean => {
    board = dean.get("/queue")
    expect board.int_at("waiting.size") == 2 and board.text_at("calls.0.student") == "cy"
    for i, (name, standing) in [("ann", "first_timer"), ("bo", "returning")] {
      expect board.text_at("waiting.{i}.student") == name
      expect board.text_at("waiting.{i}.standing") == standing
    }

    expect dean.post("/calls/{board.text_at("calls.0.id")}/hand_back", "").status() == 200
    expect dean.get("/queue").text_at("waiting.1.standing") == "returning"
    for name in ["ann", "cy", "bo"] { expect help_next(dean) == name }

    // Di's help from before the upgrade outlasts help on a wrong date.
    expect reset_password(dean, "di", "di password", "dean password").status() == 204
    di = log_in("di")
    move_clock(24h)
    expect join(di).text_at("standing") == "first_timer" and help_next(dean) == "di"
    move_clock(-24h)
    kill()
    start([])
    expect join(di).text_at("standing") == "returning"
  })
}
