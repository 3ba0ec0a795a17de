// The stored data, and the rules that it follows. Rows are kept in memory, and each change is
// synced to a log on disk before its response is sent.
import server/saved_state { Tx }
import server/store
import ./course { Course, default_course }
import ./roles
import ./visit { Visit }

pub type State {
  pub course: Course = default_course,
  // The key is the student's id, so nobody can be in the queue twice.
  pub waiting: store.Table<Text, Visit> = store.Table(),
  pub next_ticket: Int = 0,
}

pub State is store.Tables

pub const database = saved_state.Database<State>.new()

pub State is saved_state.Stored {
  keeps_members = true

  // This runs after every change, whichever route or job made it. If a rule is broken, nothing is
  // saved. state.tests breaks each one on purpose.
  fn rules(before: State, after: State, edit tx: Tx) {
    // A new table won't compile until it's listed here. Give it a rule, or write `name: _`.
    State { course, waiting, next_ticket: _ } = after

    by_instructor = course == before.course or tx.role >= roles.instructor
    tx.guard_rule("only the instructor changes the course", by_instructor)

    only_own_place = waiting.all_changes(before.waiting, (student, _, _) => student == tx.user_id)
    tx.guard_rule("a student can change only their own place", only_own_place)
  }
}
