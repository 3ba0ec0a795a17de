// One student's visit to office hours.
import json { Json }
import unicode
import server/store
import ./blank { is_blank }
import ./helps { Helps }

// Any question that may have been saved. Older builds refused only white space, so this can be
// blank by `is_blank`, and making it stricter would keep their data from opening. The message is
// for a student who sends a `NewQuestion`, which is put to this test first.
pub type Question = Text
  where it.char_count() <= 500 and not unicode.trim(it).is_empty(),
    "must have 1 to 500 characters, and can't be blank"

// A question that a student may join with now.
pub type NewQuestion = Question where not is_blank(it), "can't be blank"

pub data Visit {
  question: Question,
  // Rises with each arrival. Unlike a time, it never ties, even if the clock is set back.
  ticket: Int,
  // By the wait clock, so it's never earlier for a later ticket.
  waiting_since: Moment,
  // When this student was helped, before this visit.
  helps: Helps? = none,
  was_skipped: Bool = false,
}

// `helps` used to be only the latest. It has kept its saved name, so that older data opens.
pub Visit is store.Row { helps as "last_helped" }

// Why a visit ended, if the student wasn't helped and didn't leave.
pub type Reason = hours_ended | missed_calls
pub Reason is Json

// Whoever pulled a student, with the name that the student is shown.
pub data Puller { id: Text, name: Text }

// A visit whose student has been pulled from the queue. Each pull has a new id, so a late request
// about one call can't affect that student's next. `at` is by the machine's clock.
pub data Call { id: Text, visit: Visit, by: Puller, at: Moment }

// A call that nobody finishes or skips is finished at this time.
pub fn Call.lapses_at(self) -> Moment { @at + 1h }
