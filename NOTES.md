# Notes

## Open questions about the spec
None.

## Rules that must always hold
1. A TA gets the longest-waiting student who is at or past the maximum wait. If there's none, they
   get the earliest first-timer, and otherwise the earliest returning student.
2. Once I've waited the maximum, nobody who came after me is pulled while I'm in line, unless the
   maximum is raised. Setting the clock back costs me 10 seconds at most, and nothing if it was
   before I joined.
3. Positions run from 1 to the queue's length with no gaps or repeats, and number 1 is seen next,
   whatever is done to the clock.
4. I'm never in the queue twice, and two TAs never get me at once.
5. Someone leaving never changes the order of the rest of us.
6. I rank as returning if a call of mine began today and ended as help, and for no other reason.
   Every call ends as help unless it's skipped or handed back. Being sent home is never help.
7. If I'm skipped I go back to wait, but only once in a visit, and not while the hours are ended.
8. Being handed back never counts as a missed call. When I'm back in line, I've lost none of my wait
   and gained no place that I wouldn't have had.
9. Nobody joins unless the hours are open, and opening or closing never changes my position, my wait
   or my standing.
10. I'm sent home only once staff have ended the hours for everyone, and nobody is waiting while
    they're ended.
11. Pressing again before I've had an answer never does the thing twice, or costs me my call.
12. No other student can read my question or take me out of the queue.
13. While the course has a code, nobody gets an account without it. The one exception is an
    instructor who is added at start-up, by a new `INSTRUCTOR_NAME`.
14. Only I or the instructor can change my password, and that changes nobody's place in line.

## Other rules

### The queue
- The maximum wait is 1 to 1,440 minutes, and starts at 30.
- At the course's midnight everyone is a first-timer again. The queue isn't emptied.
- Joining is refused while 1,000 are waiting. `already_waiting` comes before `queue_closed`, and that
  before `queue_full`.
- A question has 1 to 500 characters, and a kiosk's label has 1 to 80.
- Each opening of the hours replaces any closing time, and closing or ending drops it. A `minutes` of
  null gets 400. Opening hours that are already open clears nobody's `reason`.

### Calls
- A TA may have several calls open, and may end anyone's.
- A call is also finished if its student leaves or joins again, or after an hour.
- A skip goes by the hours at the time of the skip. A first one sends the student back even if the
  queue is full or closed, or the hours were ended and opened again during the call. A second gives
  `missed_calls`, even while the hours are ended.
- A student may be handed back any number of times, by whoever may skip their call, even into a
  closed queue. Time in the call counts as waiting, and pulls made meanwhile stand. One who is sent
  home because the hours were ended during the call can join as anyone can, once they're open.

### Pages
- A press that repeats an unanswered one is that same press, even if a join's question was edited.
  Asking for other hours, or other minutes, is a new press.
  - It's answered once its reply says that it worked, or the page shows its outcome: waiting or
    called after a join, out of the queue after a leave, or any change to the hours. A pull whose
    reply was lost is answered once the page has shown its call end.
  - If the first was carried out it stands, even if its visit has since ended, and if it was refused
    it's tried afresh. That lasts a day by the machine's clock, or until a reload.
  - Signing up, logging in or out and changing a password instead ignore the repeat while the first
    is on its way, for up to 15 seconds.
- A refusal about the queue goes once the page shows otherwise, and so does "Try again" once the
  press is answered. Any other failure stays until the next press. A student who isn't in the queue
  isn't shown its length, so "The queue is full." stays until they're in it or the hours are ended.
- A page shows a change that comes only from time passing, such as someone reaching the maximum
  wait, within about a second. In that second, two pages may show the same position.
- The pages show a closing time in the browser's time zone. The staff page counts minutes waited
  from the server's last event, so it shows a clock that's set forward only at the next one.
- A browser is logged in to one account at a time, in all of its tabs and on both pages.

### Accounts
- A name has up to 64 bytes, with no slash and no space at either end. Case doesn't matter.
- A password that's chosen at sign-up, changed or reset has at least 8 characters, and can't be a
  common one or the account's name.
- A course code can't contain a NUL.
- In an hour, one address may sign up 2,000 accounts, and send 2,000 wrong or missing course codes.
  Past that its sign-ups get 429, even with the right code.
- An account may have 10 streams open, of both kinds together.
