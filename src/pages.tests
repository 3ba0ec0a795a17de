import server/scenarios { anonymous }
import ./clients { with_server }

test "anyone can load the page and its script" with scenarios {
  with_server(() => {
    expect anonymous().get("/").body.contains(`<script src="/page.js"`)
    served = anonymous().get("/page.js")
    expect served.header("content-type").starts_with("text/javascript")
    expect served.body.contains("/queue/me/events")
  })
}

test "anyone can load the staff's page and its scripts" with scenarios {
  with_server(() => {
    for path in ["/session.js", "/staff.js"] {
      expect anonymous().get("/staff").body.contains("<script src=\"{path}\"")
      expect anonymous().get(path).header("content-type").starts_with("text/javascript")
    }
  })
}
