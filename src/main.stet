// A live help queue for one course's office hours. NOTES.md lists what must always hold.

import cores
import settings
import system
import server/auth
import server/config
import server/http
import server/members
import server/saved_state
import ./accounts
import ./admin
import ./calls
import ./hours_routes
import ./kiosks
import ./never_pulled
import ./pages
import ./passwords
import ./privacy
import ./roles
import ./staff_list
import ./state { database }
import ./students
import ./timekeeper

const member_options = members.Options { max_hourly_sign_ups_per_ip: accounts.hourly_sign_ups }

fn add_routes(edit router: http.Router<Text>) {
  accounts.add_routes(edit router)
  admin.add_routes(edit router)
  calls.add_routes(edit router)
  hours_routes.add_routes(edit router)
  kiosks.add_routes(edit router)
  pages.add_routes(edit router)
  passwords.add_routes(edit router)
  staff_list.add_routes(edit router)
  students.add_routes(edit router)
  timekeeper.add_tasks(edit router)
  router.health("/healthz", () => true)
}

fn sign_in(request: http.SignInRequest) -> auth.SignIn<Text> {
  members.identify_caller(request, database.members())
}

// HOSTS lists the names that the server answers to, and DATA is the folder for its data.
fn main() {
  system.private_file_modes()  // so that this machine's other users can't read what it saves
  host = settings.host("HOST") else "127.0.0.1"
  port = settings.port("PORT") else 8080

  http_config = http.Config {
    max_body: 65_536,
    staff_role: roles.instructor,
    logged_params: ["id"],  // The log shows each write's :id, so it mustn't be a secret.
  }

  // Check the settings first, since opening the data may upgrade it, and that can't be undone.
  http_config.validate(host)
  with saved_state.Store = database.open(saved_state.Options { members: member_options }) {
    members.add_admin_from_env("INSTRUCTOR_NAME", "INSTRUCTOR_PASSWORD", database, roles.instructor)

    // Up to four cores serve requests. They share what's provided above, and each has its own
    // copy of anything that's created inside this call.
    cores.each(config.core_count(port), _ => {
      http.serve(
        host,
        port,
        http_config,
        sign_in,
        http.coded_errors,
        add_routes,
        store: database.upkeep(),
      )
    })
  }
}
