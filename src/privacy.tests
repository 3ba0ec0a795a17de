// These try the real routes, including any that's added later, for a leak of Ann's question.
import server/scenarios { anonymous, checkpoint }
import server/two_worlds
import ./clients { help_next, hire, join, pull, sign_up, skip, watch_place, with_server }

with scenarios

type Stage = waiting | called | sent_back | helped

test "no reply to another student depends on my question" {
  set_time_limit(120s)
  stage = each(Stage.all)
  two_worlds.run(with_server, worlds => {
    (tara, ann, bo, cy) = (hire("tara"), sign_up("ann"), sign_up("bo"), sign_up("cy"))
    _ = worlds.secretly_either(
      owner: ann,
      outsiders: [bo, cy, anonymous()],
      () => join(ann, "Why?"),
      () => join(ann, "Am I failing this course?"),
    )

    _ = ann.get("/queue/me")
    _ = join(bo, "Why?")
    match stage {
      :waiting => {}
      :called => _ = pull(tara)
      :sent_back => _ = skip(tara, pull(tara))
      :helped => _ = help_next(tara)
    }

    _ = join(bo, "Why?")
    _ = watch_place(bo).next(1s)
  })
}

test "a question never reaches the log" {
  with_server(() => {
    (tara, ann, since) = (hire("tara"), sign_up("ann"), checkpoint())
    question = "Am I failing this course"
    expect join(ann, question.repeat(30)).status() == 400
    expect join(ann, question).status() == 201
    expect join(ann, question).status() == 409
    _ = skip(tara, pull(tara))
    _ = help_next(tara)
    expect since.places_reached("/calls") == [:log]
    expect since.places_reached(question).is_empty()
  })
}
