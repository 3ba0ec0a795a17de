// Serves the pages that students and staff keep open.
import markup
import server/http { Anyone, Response }
import server/page
import server/verbs { Verbs }

const session_script: Literal = embed "session.js"
const student_page: Html = embed "student_page.html"
const student_script: Literal = embed "student_page.js"
const staff_page: Html = embed "staff_page.html"
const staff_script: Literal = embed "staff_page.js"

pub fn add_routes(edit router: http.Router<Text>) {
  router.read("GET /session.js", (_: Anyone) => script(session_script))
  router.read("GET /", (_: Anyone) => page.html(200, copy student_page))
  router.read("GET /page.js", (_: Anyone) => script(student_script))
  router.read("GET /staff", (_: Anyone) => page.html(200, copy staff_page))
  router.read("GET /staff.js", (_: Anyone) => script(staff_script))
}

fn script(source: Literal) -> Response { http.asset("text/javascript; charset=utf-8", source) }
