# Office Hours Fair Queue

A live help queue for one course. Students join with a question and watch their place on an open
page. TAs, or kiosks in their rooms, pull the next student: the longest-waiting one who has reached
the maximum wait, or else the earliest first-timer, or else the earliest who was already helped
today. NOTES.md has the questions that the spec leaves open, and the smaller rules.

## Running it

    stet build
    INSTRUCTOR_NAME=prof INSTRUCTOR_PASSWORD='a long password' tmp/main

Students use the page at http://127.0.0.1:8080, and TAs the one at /staff. `HOST` and `PORT` change
the address, `HOSTS` lists the names that the server answers to, and `DATA` is the folder for its
data (data/ by default).

A TA **opens** the hours, for a number of minutes if they like. **Closing** is last call: nobody can
join, and those waiting are still seen. **Ending** sends home whoever is left, so that they aren't
first next time. The hours start open, and never end by themselves.

A TA who has pulled a student and can't help them **hands them back**, to where they'd be had they
never been pulled. That's at home if the hours were ended during the call.

The instructor sets up the course by the API. Set its time zone first, since "today" is in UTC until
you do.

    api=127.0.0.1:8080
    field() { python3 -c "import json, sys; print(json.load(sys.stdin)['$1'])"; }
    prof=$(curl -s $api/login --json '{"name": "prof", "password": "a long password"}' | field token)
    curl -X PUT $api/course --oauth2-bearer $prof --json '{"max_wait_minutes": 20, "time_zone": "America/New_York"}'
    kiosk=$(curl -s $api/kiosks --oauth2-bearer $prof --json '{"label": "Room 12", "password": "a long password"}' | field key)

    ann=$(curl -s $api/signup --json '{"name": "ann", "password": "another long one"}' | field token)
    curl $api/queue --oauth2-bearer $ann --json '{"question": "Why does my loop never end?"}'
    curl -sN --max-time 2 $api/queue/me/events --oauth2-bearer $ann

    call=$(curl -s -X POST $api/calls --oauth2-bearer $kiosk | field id)
    curl -X POST $api/calls/$call/skip --oauth2-bearer $kiosk

| Route | Who | What it does |
|-|-|-|
| `POST /signup` | anyone | Takes `name`, `password` and any `course_code`, and returns a bearer `token`. 403 `bad_course_code` |
| `POST /login` | anyone | Takes `name` and `password`, and returns a `token` |
| `POST /logout` | signed in | Ends the session |
| `PUT /password` | signed in | Takes `old_password` and `new_password`, and returns a new `token`. 403 `bad_password` |
| `POST /queue` | signed in | Joins with a `question`. 409 `already_waiting`, `queue_closed` or `queue_full` |
| `GET /queue/me` | signed in | Your `status`: `waiting` (with `position`), `called` or `not_in_queue` (with any `reason`: `hours_ended` or `missed_calls`). Also `hours` and any `closes_at` |
| `GET /queue/me/events` | signed in | The same, as a server-sent event named `place` at each change |
| `DELETE /queue/me` | signed in | Leaves |
| `GET /course` | signed in | `max_wait_minutes` and `time_zone` |
| `GET /queue` | TA | Everyone who's waiting, in order, the open calls, `hours` and any `closes_at` |
| `GET /queue/events` | TA | The same, as a server-sent event named `queue` at each change. Its `id` is the server's time |
| `POST /hours/open` | TA | Opens the hours, for any `minutes` (1 to 1,440). Returns `hours` and any `closes_at` |
| `POST /hours/close` | TA | Closes them, unless they're ended. Returns `hours` |
| `POST /hours/end` | TA | Ends them. Returns `hours`, and how many were `sent_home` |
| `POST /calls` | TA, kiosk | Pulls the next student, which opens a *call*. 409 `queue_empty` |
| `POST /calls/:id/finish` | TA, kiosk | The student was helped |
| `POST /calls/:id/skip` | TA, kiosk | The student wasn't there. The `outcome` is `sent_back`, `sent_home` or `removed` |
| `POST /calls/:id/hand_back` | TA, kiosk | The student keeps their place and wait. The `outcome` is `handed_back`, or `sent_home` if the hours were ended during the call |
| `PUT /course` | instructor | Sets both of the course's settings |
| `PUT /course/code`, `DELETE /course/code` | instructor | Sets the `code` that sign-up needs (8 to 64 characters), or drops it |
| `PUT /tas/:name`, `DELETE /tas/:name` | instructor | Makes an account a TA, or a student again |
| `PUT /accounts/:name/password` | instructor | Takes a `new_password` for a student or a TA, and your own `password`. 403 `bad_password` |
| `POST /kiosks` | instructor | Takes a `label` and your `password`, and shows the `key` once |
| `GET /kiosks`, `DELETE /kiosks/:id` | instructor | Lists the keys, or revokes one |
| `GET /healthz` | anyone | Says whether the server is ready |

A server starts with no course code, and anyone can sign up until you set one. Those who already
have an account never need it. Only its hash is kept, so if you forget it, set another.

A newcomer can take any free name, even an email address, so ask a TA which account is theirs before
you give it the role.

Changing or resetting a password ends all of that account's sessions and streams. It keeps its role,
place and history, and kiosks' keys go on working. So if yours has leaked, change it, and then check
`GET /kiosks` for keys that you didn't make.

**If you're the instructor and have lost your password,** restart the server on the same `DATA` with
an `INSTRUCTOR_NAME` that no account has, and a new `INSTRUCTOR_PASSWORD`. That adds a second
instructor's account, with no need for the course code, and keeps everything else. The old account
stays, and nobody can reset it. Changing only `INSTRUCTOR_PASSWORD` does nothing.

Setting the machine's clock back, while the server runs or is stopped, costs those waiting at most
10 seconds of what they had waited while it ran, and their waits go on growing afterward. For that,
the server saves the time every 2 seconds while anyone waits or is in a call, so it needs a disk
that works. Calls, closing times and "today" keep the machine's time.

Send an `idempotency-key` header with a pull, and retrying it won't take a second student.

## What's proved

**Of every change that's saved,** whichever route or job makes it:
- A call is for the student whom the rule above names, by the stored course, the time of the change,
  how long each has waited and the record of who was helped.
- Whoever came first has waited at least as long, even if the machine's clock is set back. While
  they're in line and at or past the maximum, nobody who came later is called.
- The clock that times waits never goes back past its last save, whatever the machine's does. No
  change by a signed-in person or a kiosk can make it run faster than the machine's.
- Nobody is in the queue twice, or both waiting and called. A new wait starts only when the
  student joins or is sent back, and is timed from then. They stop waiting only when they leave or
  are called, or when a TA ends the hours.
- A student who is handed back into line has just the visit that they were pulled with: the same
  question, order of arrival, start of their wait and missed call, if any. It doesn't count as help.
  Nobody gets back a place from before the hours were last ended.
- A call counts as help at the time that it began, unless it's skipped or handed back within the
  hour. Nothing else counts as help, and only the student's next help replaces that record.
- A call that isn't help leaves the student waiting, unless they had already missed one or the hours
  were ended during it. Nothing sends them to the back a second time in one visit.
- Only a TA or a kiosk starts a call. Within its hour, only a TA, the kiosk that made it or its own
  student ends it. So no student can take another out of the queue. Nor can a student skip or hand
  back their own call, to hide the help.
- Only the instructor changes the course or its code. Only a TA changes the hours, apart from their
  closing at the time that was set.
- Nobody joins unless the hours are open, and nobody is waiting while they're ended.
- Opening or closing changes nobody's position, wait or standing.
- A student is given a `reason` only if it's what happened to them, and their visit then doesn't
  count as help. It's dropped only when they next wait, or the hours reopen.

**Of the functions that the routes call,** for every queue that can be saved:
- A pull is refused only if nobody is waiting, and joining only if the student is already waiting,
  the hours aren't open or the queue is full. A join that's refused changes nothing.
- Hours that are opened for some minutes are open for just that long. Closing leaves ended hours
  ended.
- Ending sends home everyone who is waiting, counts them, gives each the reason, and leaves calls
  and the record of help alone.
- A visit's first skip sends the student back to wait, unless the hours are ended.
- A hand-back puts the student in line unless the hours were ended during the call, however full the
  queue is. It never counts as help or as a missed call, and changes nobody else's visit.
- After a pull and a hand-back, the line and the record of help are what they'd be with no pull.
  That's so if in between someone joins who could have anyway, or the hours close, end, or end and
  open again. Longer stories are only tested.
- At any one moment, positions run from 1 to the queue's length with no gaps or repeats, and number
  1 is who a pull takes. The place that's worked out for a student has that position.
- A student leaving doesn't change the order of any two others.
- Another student's question makes no difference to the place that's worked out for a student, or to
  whether and how their joining or leaving is refused.

**Where the proofs stop:**
- They assume that the library stores rows as it says, and gives a change its real caller and role.
  A kiosk is any caller whose id begins with `key:`. They say nothing of a request that panics.
- They take the start and end of the course's day, a call's hour and the size of a full queue from
  the code. Those are only tested.
- They measure waits by the clock in src/wait_clock.stet. That it's saved often enough, and keeps up
  with real time, is only tested. So the limit of 10 seconds is too.
- They follow a server from its first start. On data saved before that clock was added, the order of
  waiting times is proved from when nobody is next waiting or called. If a build from before
  hand-backs ended the hours and opened them again, a call that outlasted that can go back in line.
- The proof about questions doesn't cover the handlers, the TAs' routes, or how long a reply takes.

## What's only tested

- That the routes accept a valid request and do what it asks, who may use each one, and who is made
  a TA or given a key. So are the TAs' list, the JSON, the streams and clean shutdown.
- That places and streams show the hours, that a closing outlasts the clock going back, and that a
  TA's stream ends with their role or session.
- That sign-up needs the course's code, that wrong codes are limited, and that no reply, log or file
  has the code.
- Who may change or reset a password, that the old sessions and streams end, and that nobody's place
  changes.
- That no real route shows or hints at a question to another student, and that none is logged.
- Finding when the course's day begins and ends, and that a forgotten call is ended after its hour.
- That a wait loses at most 10 seconds, and doesn't gain, when the clock goes back by anything from
  seconds to years, with the server running, shut down, killed or cut off from power.
- Requests at the same time, crashes and disk faults. Generated office hours, with kiosks, open
  streams, changing hours, hand-backs, new passwords, a clock that's set back and calls that span
  midnight, are compared with a plain model of the spec. A script keeps 1,000 students' streams and
  five TAs' open on a full queue, checks that they take little CPU time, hands a student back and
  ends the hours.
- Both pages' scripts, against the built server, in a small stand-in for a browser. Those tests need
  Node, and are skipped without it. Neither page has been opened in a real browser, so their look
  isn't tested.

The store's rules in src/state.stet are also checked at every change, as the server runs.
