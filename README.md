# Office Hours Fair Queue

A live help queue for one course. Students join with a question and watch their place on an open
page. TAs, or kiosks in their rooms, pull the next student: the longest-waiting one who has reached
the maximum wait, or else the earliest first-timer, or else the earliest who was already helped
today. NOTES.md has the questions that the spec leaves open, and the smaller rules.

## Running it

    stet build
    INSTRUCTOR_NAME=prof INSTRUCTOR_PASSWORD='a long password' tmp/main

Students use the page at http://127.0.0.1:8080. `HOST` and `PORT` change the address, `HOSTS` lists
the names that the server answers to, and `DATA` is the folder for its data (data/ by default).

Staff use the API. Set the course's time zone first, since "today" is in UTC until you do.

    api=127.0.0.1:8080
    field() { python3 -c "import json, sys; print(json.load(sys.stdin)['$1'])"; }
    prof=$(curl -s $api/login --json '{"name": "prof", "password": "a long password"}' | field token)
    curl -X PUT $api/course --oauth2-bearer $prof --json '{"max_wait_minutes": 20, "time_zone": "America/New_York"}'
    kiosk=$(curl -s $api/kiosks --oauth2-bearer $prof --json '{"label": "Room 12", "password": "a long password"}' | field key)

    ann=$(curl -s $api/signup --json '{"name": "ann", "password": "another long one"}' | field token)
    curl $api/queue --oauth2-bearer $ann --json '{"question": "Why does my loop never end?"}'
    curl -sN --max-time 2 $api/queue/me/events --oauth2-bearer $ann

    call=$(curl -s -X POST $api/calls --oauth2-bearer $kiosk | field id)
    curl -X POST $api/calls/$call/skip --oauth2-bearer $kiosk

| Route | Who | What it does |
|-|-|-|
| `POST /signup`, `POST /login` | anyone | Takes `name` and `password`, and returns a bearer `token` |
| `POST /logout` | signed in | Ends the session |
| `POST /queue` | signed in | Joins with a `question`. 409 `already_waiting` or `queue_full` |
| `GET /queue/me` | signed in | Your `status`: `waiting` (with `position`), `called` or `not_in_queue` |
| `GET /queue/me/events` | signed in | The same, as a server-sent event named `place` at each change |
| `DELETE /queue/me` | signed in | Leaves |
| `GET /course` | signed in | `max_wait_minutes` and `time_zone` |
| `GET /queue` | TA | Everyone who's waiting, in order, and the open calls |
| `POST /calls` | TA, kiosk | Pulls the next student, which opens a *call*. 409 `queue_empty` |
| `POST /calls/:id/finish` | TA, kiosk | The student was helped |
| `POST /calls/:id/skip` | TA, kiosk | The student wasn't there. The `outcome` is `sent_back` or `removed` |
| `PUT /course` | instructor | Sets both of the course's settings |
| `PUT /tas/:name`, `DELETE /tas/:name` | instructor | Makes an account a TA, or a student again |
| `POST /kiosks` | instructor | Takes a `label` and your `password`, and shows the `key` once |
| `GET /kiosks`, `DELETE /kiosks/:id` | instructor | Lists the keys, or revokes one |
| `GET /healthz` | anyone | Says whether the server is ready |

Send an `idempotency-key` header with a pull, and retrying it won't take a second student.

## What's proved

These hold for every queue, and assume that the store's library works as it says.
- A pull takes the student whom the rule above names, and is refused only if nobody is waiting.
  Someone who has waited the maximum is never passed over for a later arrival.
- At any one moment, positions run from 1 to the queue's length with no gaps or repeats, and number
  1 is who a pull takes. The place that's worked out for a student has that position.
- Nobody is in the queue twice, or both waiting and called. A student stops waiting only by their
  own request or by being called.
- A student leaving doesn't change the order of any two others.
- The first skip in a visit sends the student back to wait, and the second doesn't. Neither counts
  as help.

## What's only tested or checked

- **Tested:** recording that a student was helped, finding when the course's day began, the TAs'
  list, the JSON and the streams, clean shutdown, who may use each route, and that questions stay
  private. So are requests at the same time, crashes and disk faults. Generated office hours are
  compared with a plain model of the spec, and a script keeps 1,000 streams open on a full queue.
- **Checked at every change:** only the instructor changes the course, and a student changes only
  their own place in the queue.
- **Not tested:** the page's script, which has never been run in a browser. The routes that it calls
  are tested.
