// Runs generated office hours on the real server, and on a plain model of SPEC.md that calls none
// of the program's code. After each step, every student and the TA have to see the model's order.
import server/scenarios { Reply, TestClient, kill, move_clock, start }
import ./clients { hire, instructor, join, pull, set_course, sign_up, skip, with_server }

const names: List<Text> = ["ann", "bo", "cy", "di"]

type Student = Int where 0 <= it < 4
type Minutes = Int where 1 <= it <= 12

type Step =
  | join(Student)
  | leave(Student)
  | help
  | call
  | skip
  | pass(Minutes)
  | limit(Minutes)
  | next_day
  | crash

data Waiting { student: Student, minutes: Int = 0, was_skipped: Bool = false }
data Called { waiting: Waiting, reply: Reply }

data Model {
  max_wait: Int = 10,
  arrivals: List<Waiting> = [],
  called: List<Called> = [],
  helped_today: Set<Student> = Set(),
}

// The order in which they'd come out, if a TA pulled until the queue was empty.
fn Model.order(self) -> List<Waiting> {
  var left = copy @arrivals, pulled = List<Waiting>()
  while not left.is_empty() {
    overdue = left.filter(it => it.minutes >= @max_wait)
    longest = overdue.map(it => it.minutes).max()
    index = left.find_where(it => some(it.minutes) == longest)
      else left.find_where(it => not @helped_today.has(it.student))
      else 0
    pulled.push(left.remove(index))
  }

  pulled
}

// Returns whether the student had been called.
fn Model.end_call(edit self, student: Student) -> Bool {
  index = @called.find_where(it => it.waiting.student == student) else return false
  _ = @called.remove(index)
  @helped_today.add(student)
  true
}

fn Model.finish_calls(edit self, ta: TestClient) {
  while @called.pop() is some(call) {
    expect ta.post("/calls/{call.reply.text_at("id")}/finish", "").status() == 204
    @helped_today.add(call.waiting.student)
  }
}

fn Model.call_next(edit self, ta: TestClient) {
  (reply, order) = (pull(ta), @order())
  waiting = order.first() else {
    expect reply.status() == 409
    return
  }

  expect reply.text_at("student") == names[waiting.student]
  @arrivals.retain(it => it.student != waiting.student)
  @called.push(Called { waiting, reply })
}

// Calls are finished first, so that none of them lapses.
fn Model.pass(edit self, ta: TestClient, minutes: Int) {
  @finish_calls(ta)
  move_clock(1m * minutes)
  for edit waiting in @arrivals { waiting.minutes += minutes }
}

fn Model.play(edit self, step: Step, students: [TestClient], ta: TestClient) {
  match step {
    :join(student) => {
      is_waiting = @arrivals.any(it => it.student == student)
      expect join(students[student]).status() == if is_waiting { 409 } else { 201 }
      _ = @end_call(student)
      if not is_waiting { @arrivals.push(Waiting { student }) }
    }
    :leave(student) => {
      was_here = @end_call(student) or @arrivals.any(it => it.student == student)
      expect students[student].delete("/queue/me").status() == if was_here { 204 } else { 404 }
      @arrivals.retain(it => it.student != student)
    }
    :help => {
      @call_next(ta)
      @finish_calls(ta)
    }
    :call => @call_next(ta)
    :skip => {
      if @called.is_empty() { @call_next(ta) }
      Called { waiting, reply } = @called.pop() else return
      expect skip(ta, reply).status() == 200
      if not waiting.was_skipped {
        @arrivals.push(Waiting { student: waiting.student, was_skipped: true })
      }
    }
    :pass(minutes) => @pass(ta, minutes)
    :limit(minutes) => {
      expect set_course(instructor(), minutes).status() == 200
      @max_wait = minutes
    }
    :next_day => {
      @pass(ta, 24 * 60)
      @helped_today = Set()
    }
    :crash => {
      kill()
      start([])
    }
  }
}

fn Model.compare(self, students: [TestClient], ta: TestClient) {
  (order, board) = (@order(), ta.get("/queue"))
  expect board.int_at("waiting.size") == order.size and board.int_at("calls.size") == @called.size
  for index, waiting in order {
    expect board.text_at("waiting.{index}.student") == names[waiting.student]
    expect board.int_at("waiting.{index}.position") == index + 1
    expect students[waiting.student].get("/queue/me").int_at("position") == index + 1
  }
}

// Ann begins as a returning student ahead of two first-timers, so that short runs mix all kinds.
const opening: List<Step> = [:limit(10), :join(0), :help, :join(0), :pass(3), :join(1), :join(2)]

test "the server agrees with a plain model of the spec" (steps: [Step; 16]) with scenarios {
  set_time_limit(120s)
  with_server(() => {
    (students, ta) = (names.map(name => sign_up(name)), hire("tara"))
    var model = Model {}
    for step in opening { model.play(step, students, ta) }
    for step in steps {
      model.play(step, students, ta)
      model.compare(students, ta)
    }
  })
}
