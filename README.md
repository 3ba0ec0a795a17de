# Office Hours Fair Queue

A live help queue for one course. Students join with a question and watch their place on an open
page. TAs, or kiosks in their rooms, pull the next student: the longest-waiting one who has reached
the maximum wait, or else the earliest first-timer, or else the earliest who was already helped
today. NOTES.md has the questions that the spec leaves open, and the smaller rules.

## Running it

    stet build
    INSTRUCTOR_NAME=prof INSTRUCTOR_PASSWORD='a long password' tmp/main

Students use the page at http://127.0.0.1:8080, and TAs the one at /staff. `HOST` and `PORT` change
the address, `HOSTS` lists the names that the server answers to, and `DATA` is the folder for its
data (data/ by default).

A TA **opens** the hours, for a number of minutes if they like. **Closing** is last call: nobody can
join, and those waiting are still seen. **Ending** sends home whoever is left, so that they aren't
first next time. The hours start open, and never end by themselves.

A TA who has pulled a student and can't help them **hands them back**, to where they'd be had they
never been pulled. That's at home if the hours were ended during the call.

The instructor sets up the course by the API. Set its time zone first, since "today" is in UTC until
you do.

    api=127.0.0.1:8080
    field() { python3 -c "import json, sys; print(json.load(sys.stdin)['$1'])"; }
    prof=$(curl -s $api/login --json '{"name": "prof", "password": "a long password"}' | field token)
    curl -X PUT $api/course --oauth2-bearer $prof --json '{"max_wait_minutes": 20, "time_zone": "America/New_York"}'
    kiosk=$(curl -s $api/kiosks --oauth2-bearer $prof --json '{"label": "Room 12", "password": "a long password"}' | field key)

    ann=$(curl -s $api/signup --json '{"name": "ann", "password": "another long one"}' | field token)
    curl $api/queue --oauth2-bearer $ann --json '{"question": "Why does my loop never end?"}'
    curl -sN --max-time 2 $api/queue/me/events --oauth2-bearer $ann

    call=$(curl -s -X POST $api/calls --oauth2-bearer $kiosk | field id)
    curl -X POST $api/calls/$call/skip --oauth2-bearer $kiosk

| Route | Who | What it does |
|-|-|-|
| `POST /signup` | anyone | Takes `name`, `password` and any `course_code`, and returns a bearer `token`. 403 `bad_course_code` |
| `POST /login` | anyone | Takes `name` and `password`, and returns a `token` |
| `POST /logout` | signed in | Ends the session |
| `PUT /password` | signed in | Takes `old_password` and `new_password`, and returns a new `token`. 403 `bad_password` |
| `POST /queue` | signed in | Joins with a `question`. 409 `already_waiting`, `queue_closed` or `queue_full` |
| `GET /queue/me` | signed in | Your `status`: `waiting` (with `position`), `called` or `not_in_queue` (with any `reason`: `hours_ended` or `missed_calls`). Also `hours` and any `closes_at` |
| `GET /queue/me/events` | signed in | The same, as a server-sent event named `place` at each change |
| `DELETE /queue/me` | signed in | Leaves |
| `GET /course` | signed in | `max_wait_minutes` and `time_zone` |
| `GET /queue` | TA | Everyone who's waiting, in order, the open calls, `hours` and any `closes_at` |
| `GET /queue/events` | TA | The same, as a server-sent event named `queue` at each change. Its `id` is the server's time |
| `POST /hours/open` | TA | Opens the hours, for any `minutes` (1 to 1,440). Returns `hours` and any `closes_at` |
| `POST /hours/close` | TA | Closes them, unless they're ended. Returns `hours` |
| `POST /hours/end` | TA | Ends them. Returns `hours`, and how many were `sent_home` |
| `POST /calls` | TA, kiosk | Pulls the next student, which opens a *call*. 409 `queue_empty` |
| `POST /calls/:id/finish` | TA, kiosk | The student was helped |
| `POST /calls/:id/skip` | TA, kiosk | The student wasn't there. The `outcome` is `sent_back`, `sent_home` or `removed` |
| `POST /calls/:id/hand_back` | TA, kiosk | The student keeps their place and wait. The `outcome` is `handed_back`, or `sent_home` if the hours were ended during the call |
| `PUT /course` | instructor | Sets both of the course's settings |
| `PUT /course/code`, `DELETE /course/code` | instructor | Sets the `code` that sign-up needs (8 to 64 characters), or drops it |
| `PUT /tas/:name`, `DELETE /tas/:name` | instructor | Makes an account a TA, or a student again |
| `PUT /accounts/:name/password` | instructor | Takes a `new_password` for a student or a TA, and your own `password`. 403 `bad_password` |
| `POST /kiosks` | instructor | Takes a `label` and your `password`, and shows the `key` once |
| `GET /kiosks`, `DELETE /kiosks/:id` | instructor | Lists the keys, or revokes one |
| `GET /healthz` | anyone | Says whether the server is ready |

A question or a kiosk's label is blank, and gets 400, if it has only white space, control characters
and invisible formatting characters (Unicode's Cc and Cf). Any other text is kept as typed, and so is
a blank one that an older build saved.

A server starts with no course code, and anyone can sign up until you set one. Those who already
have an account never need it. Only its hash is kept, so if you forget it, set another.

A newcomer can take any free name, even an email address, so ask a TA which account is theirs before
you give it the role.

Changing or resetting a password ends all of that account's sessions and streams. It keeps its role,
place and history, and kiosks' keys go on working. So if yours has leaked, change it, and then check
`GET /kiosks` for keys that you didn't make.

**If you're the instructor and have lost your password,** restart the server on the same `DATA` with
an `INSTRUCTOR_NAME` that no account has, and a new `INSTRUCTOR_PASSWORD`. That adds a second
instructor's account, with no need for the course code, and keeps everything else. The old account
stays, and nobody can reset it. Changing only `INSTRUCTOR_PASSWORD` does nothing.

Setting the machine's clock back, while the server runs or is stopped, costs those waiting at most
10 seconds of what they had waited while it ran, and their waits go on growing afterward. For that,
the server saves the time every 2 seconds while anyone waits or is in a call, so it needs a disk
that works. A step back before a student joins costs them nothing.

Calls, closing times and "today" keep the machine's time. So if the clock steps back across
midnight, even by a second, today is the earlier date again until the clock next reaches midnight.
The students' places, the TAs' list and the pull all go by that date.

Help counts on the date that the clock gave it, whatever help follows. The time of every help is
kept, with no limit on how many or how old. An older build saved only each student's latest,
and can't open newer data, so take a backup as you upgrade.

Send an `idempotency-key` header with a change to the queue, and retrying it within a day won't do it
twice. So a pull won't take a second student, and a join won't finish the call that it led to, as a
new join does. A used key with another question gets 409 `key_reused`, and the first join stands.
Both pages send these keys, so it's safe to press a button again when it hasn't been answered.

## What's proved

A *visit* begins when a student joins, and a *call* when they're pulled. "TA" includes the
instructor. Waits are timed by the server's own *wait clock*, which carries on if the machine's is
set back.

**Of every change that's saved,** whichever route or job makes it:
- A pull takes the longest-waiting student who has reached the maximum wait, or else the earliest
  first-timer, or else the earliest who was already helped today.
- Once you've waited the maximum, nobody who came later is pulled while you're in line.
- Whoever came first has waited at least as long, even if the machine's clock is set back.
- The wait clock never goes back past its last save. No signed-in person or kiosk can put it
  forward, except as noted below.
- Nobody is in the queue twice, or both waiting and called.
- Your wait starts afresh only when you join, or at a visit's first skip.
- You stop waiting only when you leave, you're pulled, or a TA ends the hours.
- A call counts as help, at the time that it began, unless it's skipped or handed back within the
  hour. Nothing else counts as help, and later help never erases it, whatever its date.
- After a call that isn't help you're back in line, unless you had already missed one or the hours
  were ended during it.
- Nobody gets back a place from before the hours were last ended.
- Only a TA or a kiosk pulls a student. Within its hour, only a TA, the kiosk that made the call or
  its own student can end it.
- No student can take another out of the queue, or skip or hand back their own call to hide the
  help.
- Only the instructor changes the course or its code. Only a TA changes the hours, apart from their
  closing at the time that was set.
- Nobody joins unless the hours are open, and nobody is waiting while they're ended.
- Opening or closing changes nobody's position, wait or standing.
- You're given a `reason` for losing your place only if it's true, and that visit doesn't count as
  help. The reason stays until you next join, or the hours reopen.

**Of the queue's own functions.** That each route calls the right one is only tested.
- A pull is refused only if nobody is waiting.
- A join is refused only if you're already waiting, the hours aren't open or the queue is full. The
  refusal changes nothing.
- Hours that are opened for some minutes are open for just that long, by the machine's clock.
  Closing leaves ended hours ended.
- Ending sends home everyone who is waiting, counts them and gives each the reason. It leaves open
  calls and the record of help alone.
- A visit's first skip sends you back to wait, unless the hours are ended.
- A hand-back puts you back in line, however full it is, unless the hours were ended during the
  call. You keep your question, your order of arrival, your wait and any missed call.
- A hand-back never counts as help or as a missed call, and changes nobody else's visit.
- A pull and a hand-back leave the line and the record of help as if there had been no pull. That's
  proved with nothing in between, or just one of these: a join that would have been allowed anyway,
  a closing, an ending, or an ending and a reopening. Anything more in between is only tested.
- At any one moment, positions run from 1 to the queue's length with no gaps or repeats, and a pull
  takes number 1. The position that's worked out for your page is that one.
- A student leaving doesn't change the order of any two others.
- Another student's question makes no difference to what's worked out for your page, or to whether
  and how your joining or leaving is refused.

**Where the proofs stop:**
- They know the time that a pull, a join or a skip goes by only to within a minute, since the store's
  own stands still through a small step back. That it's the machine's time, as a page's is, is only
  tested. So is that a join or a skip doesn't put the wait clock forward by part of that minute.
- They measure waits by the wait clock. That it keeps to real time, and so loses 10 seconds at most,
  is only tested.
- When the course's day begins and ends, how long a call's hour is and how many fill the queue are
  only tested.
- The proof about questions doesn't cover the code that sends replies, the TAs' routes, or how long
  a reply takes.
- They trust the server library to store what it's given, and to say who is calling, with what role,
  and whether it's a kiosk. They say nothing of a request that panics.
- They assume that this build saved all of the data. After an upgrade from before the wait clock,
  what they say of waits holds from when nobody is next waiting or called. After one from before
  hand-backs, a call that's still open can go back in line though the hours were ended during it.

## What's only tested

- That the routes accept a valid request and do what it asks, who may use each one, and who is made
  a TA or given a key. So are the TAs' list, the standing that a student is shown, the JSON, the
  streams and clean shutdown.
- That places and streams show the hours, that a closing outlasts the clock going back, and that a
  TA's stream ends with their role or session.
- That sign-up needs the course's code, that wrong codes are limited, and that no reply, log or file
  has the code.
- Who may change or reset a password, that the old sessions and streams end, and that nobody's place
  changes.
- That no real route shows or hints at a question to another student, and that none is logged.
- Finding when the course's day begins and ends, and that a forgotten call is ended after its hour.
- That a wait loses at most 10 seconds, and doesn't gain, when the clock goes back by anything from
  seconds to years, with the server running, shut down, killed or cut off from power.
- That the places, the TAs' list and the pull agree while the clock is moved, and that a step back
  before a join costs nothing.
- Which questions and labels are blank, and that older data opens with everyone in place.
- That pressing a button again before its answer does the thing once, when a request or a reply is
  lost or late, and when a refusal leaves the page.
- Requests at the same time, crashes and disk faults. Generated office hours, with kiosks, open
  streams, changing hours, hand-backs, new passwords, a clock that's set back, dates that change
  either way and calls that span midnight, are compared with a plain model of the spec. A script
  keeps 1,000 students' streams and five TAs' open on a full queue, checks that they take little CPU
  time, hands a student back and ends the hours.
- Both pages' scripts, against the built server, in a small stand-in for a browser. Those tests need
  Node, and are skipped without it. Neither page has been opened in a real browser, so their look
  isn't tested.

The store's rules in src/state.stet are also checked at every change, as the server runs.
