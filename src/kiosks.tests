import server/scenarios { kill, start }
import ./clients {
  add_kiosk, arrive, as_kiosk, finish, help_next, hire, instructor, join, pull, sign_up, skip,
  with_server,
}

with scenarios

test "a kiosk pulls, skips and finishes, and students are told its room" {
  with_server(() => {
    (kiosk, ann, _) = (as_kiosk(add_kiosk("Room 12")), arrive("ann"), arrive("bo"))
    call = pull(kiosk)
    expect ann.get("/queue/me").text_at("called_by") == "Room 12"
    expect skip(kiosk, call).text_at("outcome") == "sent_back"
    kill()
    start([])
    expect help_next(kiosk) == "bo"
  })
}

test "a kiosk can end only its own calls, and a TA can end any" {
  with_server(() => {
    (kiosk, other) = (as_kiosk(add_kiosk("Room 1")), as_kiosk(add_kiosk("Room 2")))
    (tara, _, _) = (hire("tara"), arrive("ann"), arrive("bo"))
    for call in [pull(tara), pull(other)] {
      expect skip(kiosk, call).status() == 404
      expect finish(kiosk, call).status() == 404
      expect skip(tara, call).status() == 200
    }
  })
}

test "a kiosk's key does nothing else" {
  with_server(() => {
    kiosk = as_kiosk(add_kiosk("Room 12"))
    for path in ["/queue", "/queue/me", "/course", "/kiosks"] {
      expect kiosk.get(path).status() == 401
    }

    expect join(kiosk).status() == 401
  })
}

test "a key is shown once, and stops working when it's revoked" {
  with_server(() => {
    (made, prof, _) = (add_kiosk("Room 12"), instructor(), arrive("ann"))
    listed = prof.get("/kiosks")
    expect listed.text_at("kiosks.0.label") == "Room 12"
      and not listed.contains(made.text_at("key"))
    expect prof.delete("/kiosks/{made.text_at("id")}").status() == 204
    expect pull(as_kiosk(made)).status() == 401
    expect prof.get("/kiosks").int_at("kiosks.size") == 0
  })
}

test "a key takes the instructor, their password and a label" {
  with_server(() => {
    expect hire("tara").post("/kiosks", `{"label":"a","password":"tara password"}`).status() == 403
    expect sign_up("ann").post("/kiosks", `{"label":"a","password":"ann password"}`).status() == 403
    expect instructor().post("/kiosks", `{"label":"a","password":"wrong password"}`).status() == 403
    for blank in [" ", "\u{200B}"] { expect add_kiosk(blank).status() == 400 }
  })
}

test "a label has up to 80 characters, and a student is shown all of them" {
  with_server(() => {
    expect add_kiosk("é".repeat(81)).status() == 400
    (made, ann) = (add_kiosk("é".repeat(80)), arrive("ann"))
    expect made.status() == 201 and pull(as_kiosk(made)).text_at("student") == "ann"
    expect ann.get("/queue/me").text_at("called_by") == "é".repeat(80)
  })
}

test "a student can't pass for a kiosk by their name" {
  with_server(() => {
    (made, _) = (add_kiosk("Room 12"), arrive("ann"))
    expect pull(sign_up("key:{made.text_at("id")}")).status() == 403
  })
}
