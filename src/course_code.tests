import json
import tasks
import server/scenarios { Reply, anonymous, checkpoint, count_files_containing, kill, start, wait }
import ./clients { hire, instructor, log_in, refusal, set_code, set_course, sign_up, with_server }

with scenarios

const code: Str = "maple-7-river"

fn try_sign_up(name: Str, course_code: Str? = none) -> Reply {
  var body = json.object().put("name", name).put("password", "{name} password")
  if course_code is some(sent) { body = body.put("course_code", sent) }
  anonymous().post("/signup", body.finish())
}

fn has_account(name: Str) -> Bool {
  anonymous().post("/login", "name={name}&password={name}+password", :form).status() == 200
}

test "while the course has a code, signing up takes it" {
  with_server(() => {
    (_, tara, prof) = (sign_up("ann"), hire("tara"), instructor())
    expect set_code(prof, "short").status() == 400
    expect set_code(tara, code).status() == 403
    expect set_code(prof, code).status() == 204
    kill()
    start([])

    for reply in [
      try_sign_up("cy"),
      try_sign_up("cy", "Maple-7-river"),
      try_sign_up("ann", "wrong-code"),
    ] {
      expect refusal(reply) == "403 bad_course_code"
    }

    expect not has_account("cy")
    expect try_sign_up("cy", code).status() == 200
    expect refusal(try_sign_up("ann", code)) == "409 taken"
    expect log_in("ann").get("/course").body == `{"max_wait_minutes":30,"time_zone":"UTC"}`

    expect tara.delete("/course/code").status() == 403
    expect prof.delete("/course/code").status() == 204
    expect try_sign_up("di").status() == 200 and try_sign_up("ed", "anything").status() == 200
  })
}

test "only the very text of the latest code gets anyone in" {
  with_server(() => {
    prof = instructor()
    for text in ["an older code", code] { expect set_code(prof, text).status() == 204 }
    expect set_course(prof, 5).status() == 200

    for sent in [
      "",
      "an older code",
      "maple-7-rive",
      "{code} ",
      "{code}\u{0}",
      "x".repeat(60_000),
    ] {
      expect refusal(try_sign_up("cy", sent)) == "403 bad_course_code"
    }

    for sent in ["null", "true", "7", `["maple-7-river"]`] {
      body = "\{\"name\":\"cy\",\"password\":\"cy password\",\"course_code\":{sent}}"
      expect refusal(anonymous().post("/signup", body)) == "403 bad_course_code"
    }

    expect refusal(try_sign_up("not/a/name")) == "403 bad_course_code"
    expect not has_account("cy")
    form = "name=cy&password=cy+password&course_code={code}"
    expect anonymous().post("/signup", form, :form).status() == 200
  })
}

test "a code has 8 to 64 characters" {
  with_server(() => {
    prof = instructor()
    for size in [8, 64] {
      expect set_code(prof, "é".repeat(size)).status() == 204
      expect try_sign_up("s{size}", "é".repeat(size)).status() == 200
    }

    for bad in ["", "é".repeat(7), "é".repeat(65), "{code}\u{0}"] {
      expect set_code(prof, bad).status() == 400
    }

    expect try_sign_up("cy", "é".repeat(64)).status() == 200
  })
}

test "the code reaches no reply, log or file" {
  with_server(() => {
    (prof, since) = (instructor().with_header("idempotency-key", "k"), checkpoint())
    replies = [
      set_code(prof, code.repeat(5)),
      set_code(prof, code),
      try_sign_up("cy", "{code}!"),
      try_sign_up("cy", code),
      try_sign_up("cy", code),
      prof.get("/course"),
    ]

    expect replies.map(reply => reply.status()) == [400, 204, 403, 200, 409, 200]
    expect not replies.any(reply => reply.contains(code))
    expect since.places_reached("/course/code") == [:log]
    expect since.places_reached(code).is_empty() and count_files_containing(code) == 0
  })
}

test "an address gets 2,000 wrong codes an hour, and right ones don't count" {
  set_time_limit(120s)
  with_server(() => {
    _ = set_code(instructor(), code)
    for i in 0..20 { expect try_sign_up("s{i}", code).status() == 200 }
    for _ in 0..2_000 { expect try_sign_up("cy", "wrong-code").status() == 403 }

    // A few more may have come back while those were sent.
    expect any _ in 0..10 { try_sign_up("cy", "wrong-code").status() == 429 }

    // A guesser learns nothing from a guess that's over the limit, and nobody else is logged out.
    expect refusal(try_sign_up("cy", code)) == "429 too_many"
    expect has_account("s0") and not has_account("cy")
    wait(2s)
    expect try_sign_up("cy", code).status() == 200
  })
}

test "a sign-up that's under way when a code is set doesn't get in after it" {
  with_server(() => {
    prof = instructor()
    (signed_up, had_account) = simulate(
      only: [],
      () => tasks.all(
        () => try_sign_up("cy").status(),
        () => {
          expect set_code(prof, code).status() == 204
          prof.put("/tas/cy", "").status() == 204
        },
      ),
    )

    expect signed_up == if had_account { 200 } else { 403 }
  })
}
