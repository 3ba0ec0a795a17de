// This looks at the bytes that a client gets when the server is told to stop.
import fake_net { FakeNet, new_fake_network, no_faults }
import json
import system { FakeDisk, FakeEnv }
import tasks
import server/fakes { FakeSignal }
import ./main

const stops_after = 5s

with Fs, Disk, FileInfo, FileControl = FakeDisk.new()
with fake_net.Network = new_fake_network(no_faults), Net = FakeNet {}
with Env = FakeEnv {}, Signal = FakeSignal { at_ms: stops_after.ms() }

// Returns all that the server sent, and when it closed the connection.
fn send(line: Str, token: Str = "", body: Str = "") -> (Text, MonotonicTime) {
  sign_in = if token.is_empty() { "" } else { "authorization: Bearer {token}\r\n" }
  headers = "host: localhost\r\nconnection: close\r\ncontent-type: application/json\r\n{sign_in}"
  text = "{line} HTTP/1.1\r\n{headers}content-length: {body.size}\r\n\r\n{body}"
  fakes.send_request(8080, text, false, 0)
}

// Joins the queue, and reads the student's stream until it ends.
fn join_and_watch(name: Str) -> (Text, MonotonicTime) {
  _ = tasks.sleep(1s)
  login = json.object().put("name", name).put("password", "a long password").finish()
  (signed_up, _) = send("POST /signup", body: login)
  token = json.parse(signed_up.cut_text("\r\n\r\n").1 else panic("no body")).at("token").text()
  _ = send("POST /queue", token, `{"question":"Why?"}`)
  send("GET /queue/me/events", token)
}

test "at SIGTERM each open stream gets its last chunk at once, and the server exits" {
  began = Clock.monotonic()
  (_, ann, bo) =
    tasks.all(() => main.main(), () => join_and_watch("ann"), () => join_and_watch("bo"))
  for (received, ended) in [ann, bo] {
    expect received.starts_with("HTTP/1.1 200") and received.contains(`"queue_length":2`)
    expect received.ends_with("\r\n0\r\n\r\n")
    expect stops_after <= ended - began < stops_after + 1s
  }

  expect Clock.monotonic() - began < stops_after + 2s
}
