import server/scenarios { kill, start }
import ./clients { hire, instructor, log_in, sign_up, with_server }

with scenarios

test "the instructor's settings outlast a crash" {
  with_server(() => {
    ann = sign_up("ann")
    expect ann.get("/course").body == `{"max_wait_minutes":30,"time_zone":"UTC"}`
    expect clients.set_course(instructor(), 10, "Europe/Paris").status() == 200
    kill()
    start([])
    expect ann.get("/course").body == `{"max_wait_minutes":10,"time_zone":"Europe/Paris"}`
  })
}

test "a setting that makes no sense is refused" {
  with_server(() => {
    prof = instructor()
    for minutes in [-1, 0, 1_441] { expect clients.set_course(prof, minutes).status() == 400 }
    expect clients.set_course(prof, 10, "Mars/Olympus").contains("unknown_time_zone")
    expect prof.get("/course").int_at("max_wait_minutes") == 30
  })
}

test "only the instructor sets up the course and chooses TAs" {
  with_server(() => {
    for client in [sign_up("ann"), hire("tara")] {
      expect clients.set_course(client, 1).status() == 403
      expect client.put("/tas/ann", "").status() == 403
      expect client.delete("/tas/tara").status() == 403
    }

    expect instructor().put("/tas/nobody", "").status() == 404
    expect instructor().delete("/tas/prof").status() == 403
  })
}

test "an account that's named by an email address can be made a TA, and a student again" {
  with_server(() => {
    tara = hire("tara@uni.edu")
    expect tara.get("/queue").status() == 200
    expect instructor().delete("/tas/tara@uni.edu").status() == 204
    expect tara.get("/queue").status() == 403
  })
}
