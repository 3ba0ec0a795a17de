import json
import server/scenarios { Reply, anonymous, as_user }
import ./clients { arrive, refusal, with_server }

with scenarios

fn send_name(path: Str, name: Str) -> Reply {
  anonymous().post(path, json.object().put("name", name).put("password", "ann password").finish())
}

test "a name has up to 64 bytes" {
  with_server(() => {
    longest = "é".repeat(32)
    expect send_name("/signup", longest).status() == 200
    expect refusal(send_name("/signup", longest + "a")) == "400 bad_name"
  })
}

test "a name's case doesn't matter" {
  with_server(() => {
    _ = arrive("ann")
    expect refusal(send_name("/signup", "ANN")) == "409 taken"
    place = as_user("ann").with_login(send_name("/login", "ANN")).get("/queue/me")
    expect place.int_at("position") == 1 and place.int_at("queue_length") == 1
  })
}
