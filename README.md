# Office Hours Fair Queue

This server runs a live help queue for one course's office hours. Students join with a question, and
watch their place on an open page. Teaching assistants (TAs), or kiosks in their rooms, pull the next
student when they're free.

The order keeps a few regulars from crowding out newcomers. A pull takes the longest-waiting student
who has reached the course's maximum wait. If there's none, it takes the earliest who hasn't been
helped today, and otherwise the earliest of the rest. That order is [proved](#whats-proved) for every
pull, while accounts, streams and pages are [only tested](#whats-only-tested). Read the
[known limits](#known-limits) before you use it for a class. NOTES.md has the smaller rules.

## Try it

Build the server, and start it with a name and a password for the instructor.

```sh
stet build
INSTRUCTOR_NAME=prof INSTRUCTOR_PASSWORD='a long password' tmp/main
```

Then run this in another terminal. It needs curl 7.82 or later, Python 3, and a server that has no
data yet.

```sh
api=http://127.0.0.1:8080
field() { python3 -c "import json, sys; print(json.load(sys.stdin)['$1'])"; }
enter() { curl -s $api/$1 --json '{"name": "'$2'", "password": "a long password"}' | field token; }

# The instructor makes Tara a TA.
prof=$(enter login prof)
tara=$(enter signup tara)
curl -s -X PUT $api/tas/tara --oauth2-bearer $prof

# Ann joins. Tara pulls her, and helps her.
ann=$(enter signup ann)
curl -s -w '\n' $api/queue --oauth2-bearer $ann --json '{"question": "Why does it loop?"}'
call=$(curl -s -X POST $api/calls --oauth2-bearer $tara | field id)
curl -s -X POST $api/calls/$call/finish --oauth2-bearer $tara

# Ann joins again, and then Bo joins for the first time.
curl -s -w '\n' $api/queue --oauth2-bearer $ann --json '{"question": "Why does it crash?"}'
bo=$(enter signup bo)
curl -s -w '\n' $api/queue --oauth2-bearer $bo --json '{"question": "Where do I start?"}'

echo "Ann is number $(curl -s $api/queue/me --oauth2-bearer $ann | field position)."
echo "Tara pulls $(curl -s -X POST $api/calls --oauth2-bearer $tara | field student)."
```

It prints the replies to the three joins, and then the outcome. Bo came later, but he goes ahead of
Ann because she has already been helped today.

```text
{"status":"waiting","position":1,"queue_length":1,"standing":"first_timer","was_skipped":false,"question":"Why does it loop?","hours":"open"}
{"status":"waiting","position":1,"queue_length":1,"standing":"returning","was_skipped":false,"question":"Why does it crash?","hours":"open"}
{"status":"waiting","position":1,"queue_length":2,"standing":"first_timer","was_skipped":false,"question":"Where do I start?","hours":"open"}
Ann is number 2.
Tara pulls bo.
```

## Running office hours

Students use the page at http://127.0.0.1:8080, and TAs use the one at /staff. `HOST` and `PORT`
change the address, `HOSTS` lists the names that the server answers to, and `DATA` is the folder for
its data (data/ by default). Give a real course a new folder, without the example's accounts.

The instructor sets up the course by [the API](#the-api). Set its time zone first, since "today" is
in UTC until you do. Set a course code too, since anyone can sign up until there is one. Those who
already have an account never need it. Only its hash is kept, so if you forget it, set another.

A TA **opens** the hours, for a number of minutes if they like. **Closing** is last call: nobody can
join, and those waiting are still seen. **Ending** sends home whoever is left, so that they aren't
first next time. The hours start open.

A *visit* begins when a student joins, and a *call* begins when they're pulled. A TA ends the call in
one of three ways.
- They **finish** it if they helped the student.
- They **skip** a student who isn't there. The first skip of a visit sends the student to the back,
  and the second takes them out of the queue.
- They **hand back** a student whom they can't help. The student goes where they'd be had they never
  been pulled, which is home if the hours were ended during the call.

## The API

The instructor may do all that a TA may.

| Route | Who | What it does |
|-|-|-|
| `POST /signup` | anyone | Takes `name`, `password` and any `course_code`, and returns a bearer `token`. 403 `bad_course_code` |
| `POST /login` | anyone | Takes `name` and `password`, and returns a `token` |
| `POST /logout` | signed in | Ends the session |
| `PUT /password` | signed in | Takes `old_password` and `new_password`, and returns a new `token`. 403 `bad_password` |
| `POST /queue` | signed in | Joins with a `question`. 409 `already_waiting`, `queue_closed` or `queue_full` |
| `GET /queue/me` | signed in | Your `status`: `waiting` (with `position`), `called` or `not_in_queue` (with any `reason`: `hours_ended` or `missed_calls`). Also `hours` and any `closes_at` |
| `GET /queue/me/events` | signed in | The same, as a server-sent event named `place` at each change |
| `DELETE /queue/me` | signed in | Leaves |
| `GET /course` | signed in | `max_wait_minutes` and `time_zone` |
| `GET /queue` | TA | Everyone who's waiting, in order, the open calls, `hours` and any `closes_at` |
| `GET /queue/events` | TA | The same, as a server-sent event named `queue` at each change. Its `id` is the server's time |
| `POST /hours/open` | TA | Opens the hours, for any `minutes` (1 to 1,440). Returns `hours` and any `closes_at` |
| `POST /hours/close` | TA | Closes them, unless they're ended. Returns `hours` |
| `POST /hours/end` | TA | Ends them. Returns `hours`, and how many were `sent_home` |
| `POST /calls` | TA, kiosk | Pulls the next student, which opens a *call*. 409 `queue_empty` |
| `POST /calls/:id/finish` | TA, kiosk | The student was helped |
| `POST /calls/:id/skip` | TA, kiosk | The student wasn't there. The `outcome` is `sent_back`, `sent_home` or `removed` |
| `POST /calls/:id/hand_back` | TA, kiosk | The student keeps their place and wait. The `outcome` is `handed_back`, or `sent_home` if the hours were ended during the call |
| `PUT /course` | instructor | Sets both of the course's settings |
| `PUT /course/code`, `DELETE /course/code` | instructor | Sets the `code` that sign-up needs (8 to 64 characters), or drops it |
| `PUT /tas/:name`, `DELETE /tas/:name` | instructor | Makes an account a TA, or a student again |
| `PUT /accounts/:name/password` | instructor | Takes a `new_password` for a student or a TA, and your own `password`. 403 `bad_password` |
| `POST /kiosks` | instructor | Takes a `label` and your `password`, and shows the `key` once |
| `GET /kiosks`, `DELETE /kiosks/:id` | instructor | Lists the keys, or revokes one |
| `GET /healthz` | anyone | Says whether the server is ready |

A question or a kiosk's label is blank, and gets 400, if it has only white space, control characters
and invisible formatting characters (Unicode's Cc and Cf). Any other text is kept as typed.

Send an `idempotency-key` header with a change to the queue, and retrying it within a day won't do it
twice. So a pull won't take a second student, and a join won't finish the call that it led to, as a
new join does. A used key with another question gets 409 `key_reused`, and the first join stands.
Both pages send these keys, so it's safe to press a button again when it hasn't been answered.

## If the clock is changed

Waits are timed by the server's own *wait clock*, which carries on if the machine's is set back.
Setting it back, while the server runs or is stopped, costs those waiting at most 10 seconds of what
they had waited while it ran, and their waits go on growing afterward. For that, the server saves
the time every 2 seconds while anyone waits or is in a call, so it needs a disk that works. A step
back before a student joins costs them nothing.

Calls, closing times and "today" keep the machine's time. So a step back makes an open call last
longer, and puts off a closing time, though it doesn't reopen hours that have closed. If the clock
steps back across midnight, even by a second, today is the earlier date again until the clock next
reaches midnight. The students' places, the TAs' list and the pull all go by that date.

Help counts on the date that the clock gave it, whatever help follows. The time of every help is
kept, with no limit on how many or how old.

## Upgrading

Take a backup of the data's folder first, since an older build may be unable to open what a newer one
has saved. Then start the new build on the same folder, and everyone keeps their place. Some older
builds saved only each student's latest help, so that's all that carries over from them. A blank
question or label that one of them took is kept.

## Lost or leaked passwords

Anyone can change their own password on the students' page, and the instructor can reset a student's
or a TA's. Either ends all of that account's sessions and streams. It keeps its role, place and
history, and kiosks' keys go on working. So if the instructor's password has leaked, change it, and
then check `GET /kiosks` for keys that you didn't make.

If you're the instructor and have lost your password, restart the server on the same `DATA` with an
`INSTRUCTOR_NAME` that no account has, and a new `INSTRUCTOR_PASSWORD`. That adds a second
instructor's account, with no need for the course code, and keeps everything else, including the old
account. Changing only `INSTRUCTOR_PASSWORD` does nothing.

## Known limits

**The queue**
- The maximum wait bounds how long someone can be overtaken, and not how long the TAs take to reach
  them.
- The hours never end by themselves. If the TAs go without ending them, whoever is left is overdue
  and first next time.
- A call that's open through an hour's outage counts as help, though nobody could end it. So does
  the call of a student who leaves just as they're pulled.
- A skipped student may be pulled again at once, so one who is alone in line can be skipped twice
  within a second, and is out.
- If the hours are ended by mistake and opened again, those who were sent home are no longer told
  why.

**Accounts and keys**
- The instructor's start-up password may be their name, which is refused for any other password.
- A stolen instructor's account can't be taken back, since nobody can reset or demote one. If the
  thief changes its password first, the only cure is to start again from a backup or an empty folder.
- The instructor can log in as anyone whose password they've reset.
- Someone with the course code can make enough accounts to fill the queue. No route shuts an account
  out. None deletes one either, since a regular could then return under the same name as a
  first-timer.
- A regular with the code can make a second account, and is a first-timer on it. TAs are shown each
  account's name, but two names can look alike.
- A newcomer can take any free name, even an email address, so ask a TA which account is theirs
  before you give it the role.
- One person's wrong codes can stop everyone at a shared address from signing up. Their guesses at a
  TA's password can likewise keep that TA from logging in there.
- A kiosk's key can pull everyone and read their questions, so keep kiosks where only staff reach
  them.

**The pages**
- When one TA ends a call the rows move, so another's press can land on the next student. A "Finish"
  that lands there can't be undone.
- An account's eleventh page says only "Connecting…", and not that too many are open. If it's the
  staff's page, it goes on to say that the connection was lost.
- If the reply to a change of password is lost, so is its new session, and the student has to log in
  with the new password.

**The server and its clock**
- `/healthz` says `ok` while nothing can be saved, as when the disk is full.
- Hours that are opened just after a small step back of the clock can last up to a minute longer than
  was asked.
- Setting the clock forward counts as waiting, even if that puts it right, or it's then set back.
- Time while the server is stopped counts as waiting, but may be lost if the clock is set back then.

## What's proved

The compiler proves these for every input, when you run `stet prove`. "TA" includes the instructor.

**These hold of every change that's saved,** whichever route or job makes it. The store's rules, in
src/rules/, are also checked at every change as the server runs.
- A pull takes the longest-waiting student who has reached the maximum wait, or else the earliest
  first-timer, or else the earliest who was already helped today.
- Once you've waited the maximum, nobody who came later is pulled while you're in line.
- Whoever came first has waited at least as long, even if the machine's clock is set back.
- The wait clock never goes back past its last save. No signed-in person or kiosk can put it
  forward by more than a minute in one change.
- Nobody is in the queue twice, or both waiting and called.
- Your wait starts afresh only when you join, or at a visit's first skip.
- You stop waiting only when you leave, you're pulled, or a TA ends the hours.
- A call counts as help, at the time that it began, unless it's skipped or handed back within the
  hour. Nothing else counts as help, and later help never erases it, whatever its date.
- After a call that isn't help you're back in line, unless you had already missed one or the hours
  were ended during it.
- Nobody gets back a place from before the hours were last ended.
- Only a TA or a kiosk pulls a student. Within its hour, only a TA, the kiosk that made the call or
  its own student can end it.
- No student can take another out of the queue, or skip or hand back their own call to hide the
  help.
- Only the instructor changes the course or its code. Only a TA changes the hours, apart from their
  closing at the time that was set.
- Nobody joins unless the hours are open, and nobody is waiting while they're ended.
- Opening or closing changes nobody's position, wait or standing.
- You're given a `reason` for losing your place only if it's true, and that visit doesn't count as
  help. The reason stays until you next join, or the hours reopen.

**These hold of the queue's own functions.** That each route calls the right one is only tested.
- A pull is refused only if nobody is waiting.
- A join is refused only if you're already waiting, the hours aren't open or the queue is full. The
  refusal changes nothing.
- Hours that are opened for some minutes close that long after their opening time. Closing leaves
  ended hours ended.
- Ending sends home everyone who is waiting, counts them and gives each the reason. It leaves open
  calls and the record of help alone.
- A visit's first skip sends you back to wait, unless the hours are ended.
- A hand-back puts you back in line, however full it is, unless the hours were ended during the
  call. You keep your question, your order of arrival, your wait and any missed call.
- A hand-back never counts as help or as a missed call, and changes nobody else's visit.
- A pull and a hand-back leave the line and the record of help as if there had been no pull. That's
  proved with nothing in between, or just one of these: a join that would have been allowed anyway,
  a closing, an ending, or an ending and a reopening. Anything more in between is only tested.
- At any one moment, positions run from 1 to the queue's length with no gaps or repeats, and a pull
  takes number 1. The position that's worked out for your page is that one.
- A student leaving doesn't change the order of any two others.
- Another student's question makes no difference to what's worked out for your page, or to whether
  and how your joining or leaving is refused.

**The proofs stop here.**
- They know the time that a pull, a join or a skip goes by only to within a minute, since the store's
  own stands still through a small step back. That it's the machine's time, as a page's is, is only
  tested. So is that a join or a skip doesn't put the wait clock forward by part of that minute.
- They take the hours' opening time as given. It's the store's, so it can be up to a minute later
  than the machine's.
- They measure waits by the wait clock. That it keeps to real time, and so loses 10 seconds at most,
  is only tested.
- When the course's day begins and ends, how long a call's hour is and how many fill the queue are
  only tested.
- The proof about questions doesn't cover the code that sends replies, the TAs' routes, or how long
  a reply takes.
- They trust the server library to store what it's given, and to say who is calling, with what role,
  and whether it's a kiosk. They say nothing of a request that panics.
- They assume that this build saved all of the data. After an upgrade from before the wait clock,
  what they say of waits holds from when nobody is next waiting or called. After one from before
  hand-backs, a call that's still open can go back in line though the hours were ended during it.

## What's only tested

`stet test --scripts` runs the tests, which check the following.
- The routes accept a valid request and do what it asks, and only the right people may use each one,
  be made a TA or be given a key. The TAs' list, the standing that a student is shown, the JSON and
  the streams are right, and shutdown is clean.
- Places and streams show the hours, a closing outlasts the clock going back, and a TA's stream ends
  with their role or session.
- Sign-up needs the course's code, wrong codes are limited, and no reply, log or file has the code.
- Only the right people may change or reset a password. The old sessions and streams then end, and
  nobody's place changes.
- No real route shows or hints at a question to another student, and none is logged.
- The course's day begins and ends at its own midnight, a change of its settings applies to those
  who are waiting, and a forgotten call is ended after its hour.
- A wait loses at most 10 seconds, and doesn't gain, when the clock goes back by anything from
  seconds to years, with the server running, shut down, killed or cut off from power.
- The places, the TAs' list and the pull agree while the clock is moved, and a step back before a
  join costs nothing.
- Blank questions and labels are refused, and so are overlong ones, overlong names and an account's
  eleventh stream.
- Older data opens with everyone in place.
- Pressing a button again before its answer does the thing once, even if a request or a reply is lost
  or late. A refusal about the queue leaves the page once that shows otherwise.
- The queue stays right through requests at the same time, crashes and disk faults.
- The server agrees with a plain model of the spec through generated office hours. Those have kiosks,
  open streams, changing hours, hand-backs, new passwords, a clock that's set back, dates that change
  either way and calls that span midnight.
- A full queue, with 1,000 students' streams and five TAs' open, takes little CPU time. A hand-back,
  a pull and the end of the hours each reach every stream.
- Both pages' scripts work against the built server, in a small stand-in for a browser. Those tests
  need Node, and are skipped without it. Neither page has been opened in a real browser, so their
  look isn't tested.
