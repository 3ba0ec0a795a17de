# Reviews

## 2027-01-07, of 10942cf

Three small bugs. Two need the machine's clock to be set back across midnight, and one is a wrong
message. I found no lost data, no panic, and no way to see or change what isn't yours.

### Bugs, worst first

**1. Number 1 isn't who is pulled, after the clock steps back a little across midnight.**
- Input, in a scenario test with the default course: at 23:55 Ann is helped and joins again, and
  then Bo joins. At 00:00:10 Ann is number 1. The clock is set back 50 seconds. Three seconds later,
  each asks `GET /queue/me`, and then a TA pulls.
- Right: the pull gives whoever is shown as number 1 (rule 3). "Today" keeps the machine's time
  (README.md), so that's Bo.
- Seen: Bo is shown as number 1 and Ann as number 2, and the pull gives Ann.

**2. Help given today is forgotten, if the student is helped again while the date is wrong.**
- Input, in a scenario test: at 09:00 Ann is helped and joins again. The clock is set forward 24
  hours, and she's pulled and helped. The clock is put right, and she joins again.
- Right: she's `returning`, since her first call was today by any clock, and ended as help (rule 8).
- Seen: she's a `first_timer`.

**3. A double click on the student's page reports a failure when the action worked.**
- Input, in the stand-in browser against the built server: a waiting student double-clicks "Leave
  the queue", and both clicks come before the first reply, as on a slow network. Likewise "Change
  password", with the right passwords.
- Right: the page shows that it worked and reports no failure, as the staff's page does.
- Seen: "You're not in the queue" with "That didn't work. Try again." And "Your password has been
  changed." with "That name and password don't match."

### For the owner to decide

I saw each of these. None breaks a rule, but each could hurt someone.

- **A hand-back can be worse than a skip.** Ann and Bo are in calls, and the hours are ended, opened
  and closed. Ann is handed back, is sent home and can't join. Bo is skipped, and is number 1. This
  is the open question in NOTES.md.
- **A call that nobody could end counts as help.** Ann is pulled, and the server is down for 61
  minutes. The hand-back gets 404, and she's `returning`.
- **The staff's page says to try again when a pull's reply is lost.** The pull was made, so trying
  again calls a second student. Both calls are listed, and either can be handed back.
- **Putting a wrong clock right leaves waits too long.** After it's set forward a day and back,
  someone who has waited 10 seconds is `overdue`, and listed as waiting since yesterday.
- **One person can stop a class from signing up.** After about 2,000 wrong codes from a shared
  address, the right code gets 429 there.
- **A stolen instructor's account can't be taken back.** Once the thief changes its password, a new
  instructor gets 403 for resetting or demoting it, and the thief still reads every question.
- **An account's 11th open page says only "Connecting…",** and not that it has too many open.
- **On upgrading from before hand-backs,** a call that outlasted an end and a reopening is handed
  back ahead of those who came since. That can only happen within the call's hour.

Earlier tickets settled these, and they still work so: a student who is alone in line can be skipped
twice within a second, and is out. One who leaves just as they're called has been helped. A kiosk's
key can pull everyone and read their questions. A second account is a first-timer, and its name can
look just like the first (`ann` with a Cyrillic `а`), so showing TAs the name may not reveal it.

### What I tried

- **On the built server:** odd and longest names, questions, labels, codes, time zones and
  `minutes`. Staff routes as a stranger, a student, another kiosk, a revoked key and a former TA.
  Repeats of an idempotency key, at once and after a kill, a demotion or a reset. A second server on
  the same data, and a log cut short, which are both refused.
- **At once:** 12 callers made 36,000 random joins, leaves, pulls, ends of calls and changes of
  hours. Nobody was listed twice, every stream ended up right, and a kill lost nothing.
- **At size:** 999 longest questions with every page open, a stalled staff stream and a student who
  kept joining and leaving. A pull or a hand-back reached every page within 0.4 s. With 10 pages
  each, those past about 6,200 got 503, and pulls still took under 0.2 s.
- **In scenario tests:** the clock set back and forward, midnight in two zones, an outage and a full
  disk during a call.
- **Both pages,** in the stand-in, with double clicks, a lost reply and a restart. There's no real
  browser here, so nobody has yet seen how they look.

## 2027-01-07, a second review, of bbac628

Two bugs, both on the pages. This review looked where the one above didn't, and didn't try its three
bugs again. I found no lost data, no panic, and no way to see or change what isn't yours.

### Bugs, worst first

**1. Trying a join again, as the page asks, can cost a student their call and count as help.**
- Input, in the stand-in browser against the built server: Ann presses "Join the queue" as her
  network falters. The request arrives, but its reply is lost and her stream goes silent. Her page
  still offers joining, and says "The server can't be reached. Try again." A free TA pulls her, and
  Bo joins. Six seconds after her first press, she presses again.
- Right: she's still called, and isn't counted as helped. She asked for one visit, and was never
  shown the call. NOTES.md has a new join finish a call, but this is the same join sent twice.
- Seen: the call vanishes from the TA's page, so it can't be handed back. Ann is number 2 behind Bo,
  and is told "You've been helped today". A double click on "Join the queue" also ends her call as
  help, if the pull falls between its two requests.

**2. A refusal stays on the page after it has stopped being true.**
- Input, in the stand-in: a TA presses "Pull the next student" while the queue is empty, and then
  two students join. Or a student's join is refused because the queue has just closed, and then it
  opens. Or a student double-clicks "Join the queue" before the reply, and is then helped.
- Right: the page doesn't contradict the live queue that it shows.
- Seen: five minutes later the TA's alert still says "Nobody is waiting.", above "Waiting (2)". The
  first student is offered the form to join, with "The queue is closed." The second is told both
  "You're not in the queue" and "You're already in the queue."

### For the owner to decide

I saw each of these. None breaks a rule, but each could hurt someone.

- **The instructor's password may be their name.** `INSTRUCTOR_NAME=professor` with
  `INSTRUCTOR_PASSWORD=professor` starts, and logs in. Sign-up, a change and a reset all refuse
  that, and this is the one account that can't be taken back.
- **A press can land on another student's call.** When one TA ends the top call, the next moves into
  its row on everyone's page. A "Finish" pressed there just afterward counts that student as helped,
  and can't be undone.
- **Anyone with the course code can still fill the queue.** It took 6 seconds, and a real student
  got `queue_full`. No route removes an account or shuts it out. With nine streams open on each of
  those accounts, the instructor's login from the same address got 503 after 25 seconds.
- **A student can keep a TA from logging in,** by guessing at their password from a shared address.
  The right password got 429 on 6 of 8 tries. Another address and an open session still worked.
- **`/healthz` says `ok` while nothing can be saved,** as when the disk has been full for three
  hours, or the data's folder has been replaced. Writes get 507 or 503 meanwhile.
- **Ending the hours by mistake and opening them again leaves no word of it.** A student who looks
  at their page afterward sees only "You're not in the queue", since opening clears the reason.

### What I tried

- **Upgrades:** data from three older builds (15fd1cc, 62b1a91 and a74d50a), killed with a skipped
  student, a regular and two open calls. The line, keys, sessions and a retried pull all carried
  over, and both calls could be handed back. Going back a build is refused if it would drop the
  wait clock or the code.
- **Accounts:** 15 odd passwords at sign-up, change and reset, and then at login. 25 odd names, and
  each one that was accepted in the paths that make a TA or reset a password. 600 sign-ups at once
  with a code, and 600 logins. Idempotency keys on the routes that take a secret. A start-up name
  that a student has.
- **Time:** the day's bounds in all 598 zones through 2027 and 2039, and a change of zone after
  help. The clock moved just before a call's hour is up, or a closing time. A queue left for 14
  months. Setting the clock back over 30 days logs everyone out, and they keep their places.
- **Running it:** README.md's commands as written, the headers that a browser sends, and the data's
  folder linked, copied while in use and replaced. With 1,000 pages open for over four minutes,
  memory settled at 63 MB and no stream dropped. SIGTERM with 9,000 asked for took 2 seconds.
- **Both pages,** in the stand-in: messages that outlast their cause, two TAs, two tabs, a silent
  stream, and questions that look like a stream's own lines. There's still no real browser here.
