// Serves the page that a student keeps open.
import markup
import server/http { Anyone }
import server/page
import server/verbs { Verbs }

const home: Html = embed "student_page.html"
const script: Literal = embed "student_page.js"

pub fn add_routes(edit router: http.Router<Text>) {
  router.read("GET /", (_: Anyone) => page.html(200, copy home))
  router.read("GET /page.js", (_: Anyone) => http.asset("text/javascript; charset=utf-8", script))
}
