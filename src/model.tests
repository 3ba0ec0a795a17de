// Runs generated office hours on the real server, and on a plain model of SPEC.md that calls none
// of the program's code. After each step, the TA, every student and every open page have to see
// what the model says.
import json
import server/scenarios { OpenStream, Reply, TestClient, checkpoint, kill, move_clock, start, wait }
import ./clients {
  add_kiosk, as_kiosk, change_password, close_hours, end_call, end_hours, finish, hand_back, hire,
  instructor, join, leave, log_in, open_for, open_hours, pull, refusal, reset_password, set_course,
  sign_up, skip, watch_place, watch_queue, with_server,
}

const names: List<Text> = ["ann", "bo", "cy", "di"]
const helper_names: List<Text> = ["tara", "Room 1", "Room 2"]
const minutes_a_day = 24 * 60

// A scene begins at 09:00 UTC, which is 14:30 there.
const time_zone: Str = "Asia/Kolkata"
const first_minute = 14 * 60 + 30

type Student = Int where 0 <= it < 4
type Minutes = Int where 1 <= it <= 12
type Helper = ta | kiosk | other_kiosk
type Which = oldest | newest
type HoursChange = open | open_for(Minutes) | close | end
type Phase = open | closed | ended

type Step =
  | join(Student)
  | leave(Student)
  | help(Helper)
  | call(Helper)
  | finish(Helper, Which)
  | skip(Helper, Which)
  | hand_back(Helper, Which)
  | pass(Minutes)
  | pass_about_an_hour(Minutes)
  | set_clock_back(Minutes)
  | limit(Minutes)
  | change_password(Student)
  | reset_password(Student)
  | hours(HoursChange)
  | next_day
  | previous_day
  | crash

data Waiting { student: Student, minutes: Int = 0, was_skipped: Bool = false }
data Called { waiting: Waiting, by: Helper, minute: Int, reply: Reply }

// `text` is the time as the server gave it, since the model only counts whole minutes.
data Closing { minute: Int, text: Text }

data Model {
  minute: Int = first_minute,
  max_wait: Minutes = 10,
  // Those in calls stay here too, just as if they'd never been pulled.
  arrivals: List<Waiting> = [],
  called: List<Called> = [],
  days_helped: Set<(Student, Int)> = Set(),
  reasons: Map<Student, Text> = Map(),
  hours: Phase = :open,
  closing: Closing? = none,
}

// An open stream, and the last event that it brought.
data Page { stream: OpenStream, shown: Text = "" }

fn Page.latest(edit self) -> Text {
  for event in @stream.read_for(20ms) { @shown = event.body }
  @shown
}

// The real server's clients. The last page is the TA's.
data Room { students: List<TestClient>, helpers: List<TestClient>, pages: List<Page> = [] }

fn Room.open_pages(edit self) {
  @pages = @students.map(student => Page { stream: watch_place(student) })
  @pages.push(Page { stream: watch_queue(@helpers[0]) })
}

fn Room.log_in_again(edit self, student: Student) {
  expect @students[student].get("/queue/me").status() == 401
  @students[student] = log_in(names[student])
  @pages[student] = Page { stream: @students[student].stream("/queue/me/events") }
}

fn day_of(minute: Int) -> Int { minute.floor_div(minutes_a_day) }

fn Model.was_helped_today(self, student: Student) -> Bool {
  @days_helped.has((student, day_of(@minute)))
}

fn Model.is_called(self, student: Student) -> Bool {
  @called.any(it => it.waiting.student == student)
}

// The order in which they'd come out, if a TA pulled until the queue was empty.
fn Model.order(self) -> List<Waiting> {
  var left = @arrivals.filter(it => not @is_called(it.student)), pulled = List<Waiting>()
  while not left.is_empty() {
    overdue = left.filter(it => it.minutes >= @max_wait)
    longest = overdue.map(it => it.minutes).max()
    index = left.find_where(it => some(it.minutes) == longest)
      else left.find_where(it => not @was_helped_today(it.student))
      else 0
    pulled.push(left.remove(index))
  }

  pulled
}

// Counts the student's call as help. Returns whether they had one.
fn Model.end_call(edit self, student: Student) -> Bool {
  index = @called.find_where(it => it.waiting.student == student) else return false
  @days_helped.add((student, day_of(@called.remove(index).minute)))
  @arrivals.retain(it => it.student != student)
  true
}

// Returns whether anyone was waiting.
fn Model.call_next(edit self, by: Helper, room: Room) -> Bool {
  (reply, order) = (pull(room.helpers[Int(by)]), @order())
  waiting = order.first() else {
    expect reply.status() == 409
    return false
  }

  expect reply.text_at("student") == names[waiting.student]
  @called.push(Called { waiting, by, minute: @minute, reply })
  true
}

// Opens a call first if there's none, so that few steps are wasted.
fn Model.pick_call(edit self, by: Helper, which: Which, room: Room) -> Called? {
  if @called.is_empty() and not @call_next(by, room) { return none }
  @called[if which == :oldest { 0 } else { @called.size - 1 }]
}

fn Called.may_be_ended_by(self, helper: Helper) -> Bool { helper == :ta or helper == @by }

fn Model.finish(edit self, by: Helper, which: Which, room: Room) {
  call = @pick_call(by, which, room) else return
  reply = finish(room.helpers[Int(by)], call.reply)
  expect reply.status() == if call.may_be_ended_by(by) { 204 } else { 404 }
  if call.may_be_ended_by(by) { _ = @end_call(call.waiting.student) }
}

fn Model.skip(edit self, by: Helper, which: Which, room: Room) {
  call = @pick_call(by, which, room) else return
  reply = skip(room.helpers[Int(by)], call.reply)
  expect reply.status() == if call.may_be_ended_by(by) { 200 } else { 404 }
  if not call.may_be_ended_by(by) { return }

  Waiting { student, was_skipped, .. } = call.waiting
  @called.retain(it => it.waiting.student != student)
  @arrivals.retain(it => it.student != student)
  if was_skipped {
    expect reply.text_at("outcome") == "removed"
    @reasons[student] = "missed_calls"
  } else if @hours == :ended {
    expect reply.text_at("outcome") == "sent_home"
    @reasons[student] = "hours_ended"
  } else {
    expect reply.text_at("outcome") == "sent_back"
    @arrivals.push(Waiting { student, was_skipped: true })
  }
}

fn Model.hand_back(edit self, by: Helper, which: Which, room: Room) {
  call = @pick_call(by, which, room) else return
  reply = hand_back(room.helpers[Int(by)], call.reply)
  expect reply.status() == if call.may_be_ended_by(by) { 200 } else { 404 }
  if not call.may_be_ended_by(by) { return }

  student = call.waiting.student
  @called.retain(it => it.waiting.student != student)
  if @arrivals.any(it => it.student == student) {
    expect reply.text_at("outcome") == "handed_back"
  } else {
    expect reply.text_at("outcome") == "sent_home"
    @reasons[student] = "hours_ended"
  }
}

fn Model.pass(edit self, minutes: Int) {
  move_clock(1m * minutes)
  wait(2.1s)  // The server's job notices within 2 s, and then has to save.
  @minute += minutes
  if @closing is some(closing) and @minute >= closing.minute {
    @hours = :closed
    @closing = none
  }

  for edit waiting in @arrivals { waiting.minutes += minutes }
  for call in @called.filter(it => @minute - it.minute >= 60) {
    _ = @end_call(call.waiting.student)
  }
}

// Calls and "today" follow the machine's clock, and waits don't.
fn Model.set_clock_back(edit self, minutes: Int) {
  move_clock(-1m * minutes)
  wait(2.1s)  // The server notices within 2 s.
  @minute -= minutes
}

fn Model.change_hours(edit self, change: HoursChange, ta: TestClient) {
  @closing = none
  match change {
    :open | :open_for(_) => {
      reply = if change is :open_for(minutes) { open_for(ta, minutes) } else { open_hours(ta) }
      if change is :open_for(minutes) {
        @closing = Closing { minute: @minute + minutes, text: reply.text_at("closes_at") }
      }

      if @hours != :open { @reasons.clear() }
      @hours = :open
      expect reply.body == @with_hours(json.object())
    }
    :close => {
      if @hours == :open { @hours = :closed }
      expect close_hours(ta).body == @with_hours(json.object())
    }
    :end => {
      expect end_hours(ta).int_at("sent_home") == @order().size
      for waiting in @order() { @reasons[waiting.student] = "hours_ended" }
      @arrivals.clear()
      @hours = :ended
    }
  }
}

fn Model.with_hours(self, take fields: json.Writer) -> Text {
  all = fields.put("hours", @hours.name)
  if @closing is some(closing) { all.put("closes_at", closing.text).finish() } else { all.finish() }
}

fn Model.play(edit self, step: Step, edit room: Room) {
  match step {
    :join(student) => {
      is_waiting = @order().any(it => it.student == student)
      reply = join(room.students[student], "{names[student]}'s question")
      if is_waiting or @hours != :open {
        expect refusal(reply) == if is_waiting { "409 already_waiting" } else { "409 queue_closed" }
        return
      }

      expect reply.status() == 201
      _ = @end_call(student)
      _ = @reasons.swap_remove(student)
      @arrivals.push(Waiting { student })
    }
    :leave(student) => {
      was_here = @end_call(student) or @arrivals.any(it => it.student == student)
      expect leave(room.students[student]).status() == if was_here { 204 } else { 404 }
      @arrivals.retain(it => it.student != student)
    }
    :help(by) => if @call_next(by, room) { @finish(by, :newest, room) }
    :call(by) => _ = @call_next(by, room)
    :finish(by, which) => @finish(by, which, room)
    :skip(by, which) => @skip(by, which, room)
    :hand_back(by, which) => @hand_back(by, which, room)
    :pass(minutes) => @pass(minutes)
    :pass_about_an_hour(minutes) => @pass(54 + minutes)
    :set_clock_back(minutes) => {
      // A closing time or a call's hour goes by the store's time, which stands still if it's within
      // a minute of the last change's. wait_clock.tests and wrong_clock.tests have those steps.
      @play(:limit(@max_wait), edit room)
      @set_clock_back(1 + minutes)
    }
    :limit(minutes) => {
      expect set_course(instructor(), minutes, time_zone).status() == 200
      @max_wait = minutes
    }
    // Neither of these changes the model.
    :change_password(student) => {
      password = "{names[student]} password"
      expect change_password(room.students[student], password, password).status() == 200
      room.log_in_again(student)
    }
    :reset_password(student) => {
      name = names[student]
      expect reset_password(instructor(), name, "{name} password").status() == 204
      room.log_in_again(student)
    }
    :hours(change) => @change_hours(change, room.helpers[0])
    :next_day => @pass(minutes_a_day)
    :previous_day => @set_clock_back(minutes_a_day)
    :crash => {
      kill()
      start([])
      room.open_pages()
    }
  }
}

fn Model.standing(self, waiting: Waiting) -> Str {
  if waiting.minutes >= @max_wait { return "overdue" }
  if @was_helped_today(waiting.student) { "returning" } else { "first_timer" }
}

// All that the student should be told, as JSON.
fn Model.place(self, student: Student) -> Text {
  (order, question) = (@order(), "{names[student]}'s question")
  if @called.first_where(it => it.waiting.student == student) is some(call) {
    called = json.object().put("status", "called").put("called_by", helper_names[Int(call.by)])
    return @with_hours(called.put("question", question))
  }

  index = order.find_where(it => it.student == student) else {
    var away = json.object().put("status", "not_in_queue")
    if @reasons.get(student) is some(reason) { away = away.put("reason", reason) }
    return @with_hours(away)
  }

  waiting = json.object()
    .put("status", "waiting")
    .put("position", index + 1)
    .put("queue_length", order.size)
    .put("standing", @standing(order[index]))
    .put("was_skipped", order[index].was_skipped)
    .put("question", question)
  @with_hours(waiting)
}

fn Model.compare(self, edit room: Room) {
  (order, board) = (@order(), room.helpers[0].get("/queue"))
  expect board.int_at("waiting.size") == order.size and board.int_at("calls.size") == @called.size
  for index, waiting in order {
    expect board.text_at("waiting.{index}.student") == names[waiting.student]
    expect board.int_at("waiting.{index}.position") == index + 1
    expect board.text_at("waiting.{index}.standing") == @standing(waiting)
  }

  for index, call in @called.sorted_by(it => it.minute) {
    expect board.json_at("calls.{index}") == call.reply.body
  }

  for student in 0..4 {
    expect room.students[student].get("/queue/me").body == @place(student)
    expect room.pages[student].latest() == @place(student)
  }

  expect board.body.ends_with(@with_hours(json.object()).trim_prefix("\{"))
  expect room.pages[4].latest() == board.body
}

// Ann begins as a returning student ahead of two first-timers, so that short runs mix all kinds.
const opening: List<Step> = [
  :limit(10),
  :join(0),
  :help(:ta),
  :join(0),
  :pass(3),
  :join(1),
  :join(2),
]

// Half of the runs begin just before midnight.
type Start = afternoon | before_midnight(Minutes)

fn agrees_with_model(begins: Start, steps: [Step]) {
  with_server(() => {
    began = checkpoint().at
    helpers = [hire("tara"), as_kiosk(add_kiosk("Room 1")), as_kiosk(add_kiosk("Room 2"))]
    var model = Model {}, room = Room { students: names.map(name => sign_up(name)), helpers }
    if begins is :before_midnight(minutes) {
      model.pass(minutes_a_day - first_minute - 3 - minutes)
    }

    room.open_pages()
    for step in opening { model.play(step, edit room) }
    for step in steps {
      model.play(step, edit room)
      model.compare(edit room)
    }

    // The model counts whole minutes, so the steps themselves have to take less than one.
    expect began % 60_000 + checkpoint().at - began < (model.minute - first_minute + 1) * 60_000
  })
}

test "the server agrees with a plain model of the spec" (begins: Start, steps: [Step; 16])
    with scenarios {
  set_time_limit(120s)
  agrees_with_model(begins, steps)
}

test "it also agrees while the hours keep changing" (
  begins: Start,
  rounds: [(HoursChange, Student, Step, Step); 5],
) with scenarios {
  set_time_limit(120s)
  var steps: List<Step> = [:call(:kiosk)]
  for (change, student, first, second) in rounds {
    steps.extend([:hours(change), first, :join(student), second])
  }

  agrees_with_model(begins, steps)
}

test "it also agrees whatever happens between a pull and a hand-back" (
  begins: Start,
  rounds: [(Step, HoursChange, Step, Which); 4],
) with scenarios {
  set_time_limit(120s)
  var steps: List<Step> = [:call(:kiosk)]
  for i, (first, change, second, which) in rounds {
    steps.extend([:call(:ta), first, :hours(change), second, :hand_back(:ta, which)])
    steps.extend([:hours(:open), :join(i)])
  }

  agrees_with_model(begins, steps)
}

test "it also agrees while the date keeps changing" (
  begins: Start,
  rounds: [(Bool, Student, Step); 6],
) with scenarios {
  set_time_limit(120s)
  var steps: List<Step> = [:help(:ta), :help(:ta), :help(:ta)]
  for (is_forward, student, step) in rounds {
    steps.push(if is_forward { :next_day } else { :previous_day })
    steps.extend([:join(student), :help(:ta), step])
  }

  agrees_with_model(begins, steps)
}

test "calls that are open at midnight end in each way" with scenarios {
  calls: List<Step> = [
    :join(3),
    :call(:kiosk),
    :call(:other_kiosk),
    :call(:ta),
    :call(:kiosk),
    :pass(2),
  ]
  endings: List<Step> = [
    :skip(:other_kiosk, :oldest),
    :finish(:kiosk, :oldest),
    :skip(:ta, :newest),
    :join(2),
    :pass_about_an_hour(3),
    :pass(1),
    :join(1),
    :join(3),
  ]
  agrees_with_model(:before_midnight(1), calls + endings)
}
