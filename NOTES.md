# Notes

## Open questions about the spec
None.

## Rules that must always hold
1. A TA gets the longest-waiting student who is at or past the maximum wait. If there's none, they
   get the earliest first-timer, and otherwise the earliest returning student.
2. Once I've waited the maximum, nobody who came after me is pulled while I'm in line, unless the
   maximum is raised. Setting the clock back costs me 10 seconds at most, and nothing if it was
   before I joined.
3. Positions run from 1 to the queue's length with no gaps or repeats, and number 1 is seen next,
   whatever is done to the clock.
4. I'm never in the queue twice, and two TAs never get me at once.
5. Someone leaving never changes the order of the rest of us.
6. If I'm skipped I go back to wait, but only once, and not while the hours are ended. It doesn't
   count as being helped.
7. No other student can read my question or take me out of the queue.
8. I rank as returning if I had a call today that ended as help, and for no other reason.
9. While the course has a code, nobody gets an account without it. The one exception is an
   instructor who is added at start-up, by a new `INSTRUCTOR_NAME`.
10. Only I or the instructor can change my password, and that changes nobody's place in line.
11. Nobody joins unless the hours are open, and nobody is waiting while they're ended.
12. Opening or closing never changes my position, my wait or my standing.
13. I'm sent home only once staff have ended the hours for everyone, and it never counts as being
    helped.
14. Being handed back never counts as help, or as a missed call.
15. When I'm back in line after being handed back, I've lost none of my wait and gained no place
    that I wouldn't have had.
16. Pressing again before I've had an answer never does the thing twice, or costs me my call.

## Other rules
- A server runs one course, with one queue. The instructor may do all that a TA may.
- The hours start open. Only TAs and the instructor change them, and never a kiosk.
- Each opening replaces any closing time, and closing or ending drops it. Closing leaves ended hours
  ended. A `minutes` of null gets 400.
- A closing time is only last call. If the TAs go without ending the hours, whoever is left is still
  overdue and first next time.
- A closing time goes by the machine's clock, so setting that back puts it off. Once the hours have
  closed, setting it back doesn't open them again.
- Ending leaves open calls alone. What a skip does depends on the hours at the time of the skip.
- A join that's refused changes nothing, so it doesn't finish an open call. `already_waiting` comes
  before `queue_closed`, and that before `queue_full`.
- A student's `reason` lasts until they next join, or the hours next go from closed or ended to
  open. A second skip gives `missed_calls`, even while the hours are ended.
- The pages show a closing time in the browser's time zone. The staff page counts minutes waited
  from the server's last event, so it shows a clock that's set forward only at the next one.
- The maximum wait is 1 to 1,440 minutes, and starts at 30. A change applies to those already
  waiting.
- The maximum bounds how long someone can be overtaken, and not how long the TAs take to reach them.
- Time while the server is stopped counts as waiting, but may be lost if the clock is set back then.
  Setting the clock forward counts as waiting too, even if that puts it right.
- A call keeps the time that the machine's clock gave it. If that's set back, an open call lasts
  longer. Help counts on the date that it was given and no other, whatever help follows.
- At the course's midnight everyone is a first-timer again. The queue isn't emptied.
- A call counts as help, at the time that it began, unless it ends in a skip or a hand-back. It's
  also finished if the student leaves or joins again, or after an hour. It can't be skipped or
  handed back after that.
- A call that spans midnight counts for the day that it began, and a student who leaves once
  they're called has been helped.
- A skip sends a student to the back with a fresh wait. The pull rule may bring them up again at
  once, and a second skip takes them out.
- A student may be handed back any number of times, by whoever may skip their call. Time in the call
  counts as waiting, and pulls made meanwhile stand.
- A hand-back sends the student home if the hours were ended during the call, even if they have
  opened again, when a first skip would send them to the back. They can then join as anyone can.
- Kiosks are kept where only staff reach them, since a key can pull everyone and read their
  questions.
- A TA may have several calls open, and may end anyone's. A kiosk may end only its own, and can't
  list the queue.
- A student who joins again starts a new visit, at the back, and may be skipped once more.
- On a page, a press that repeats an unanswered one is that same press, even if a join's question
  was edited. If the first was carried out it stands, even if its visit has since ended, and if it
  was refused it's tried afresh. That lasts a day by the machine's clock, or until a reload.
- A press is answered once its reply says that it worked, or the page shows its outcome: waiting or
  called after a join, out of the queue after a leave, or any change to the hours. A pull whose
  reply was lost is answered once the page has shown its call end. Asking for other hours, or other
  minutes, is a new press.
- Signing up, logging in or out and changing a password ignore a second press while the first is on
  its way, for up to 15 seconds. If a change of password's reply is lost, so is its new session, and
  the student has to log in with the new password.
- A refusal about the queue goes once the page shows otherwise, and so does "Try again" once the
  press is answered. Any other failure stays until the next press. A student who isn't in the queue
  isn't shown its length, so "The queue is full." stays until they're in it or the hours are ended.
- A question has 1 to 500 characters, and a kiosk's label 1 to 80. Neither can be blank.
- Joining is refused while 1,000 are waiting. A full or closed queue doesn't keep out a student who
  is skipped or handed back.
- A page shows a change that comes only from time passing, such as someone reaching the maximum
  wait, within about a second. In that second, two pages may show the same position.
- An account may have 10 streams open, of both kinds together, and one address may sign up 2,000
  accounts an hour.
- One address may also send 2,000 wrong or missing course codes an hour. Past that its sign-ups get
  429, even with the right code.
- A course code can't contain a NUL.
- Someone with the code can still make a second account, and is a first-timer on it. So TAs are
  shown each account's name.
- A name has up to 64 bytes, with no slash and no space at either end. Case doesn't matter.
- A password has at least 8 characters, and can't be a common one or the account's name, whether
  it's chosen at sign-up, changed or reset.
- The instructor can log in as anyone whose password they've reset.
- Nobody can reset or demote an instructor's account. So a thief who changes its password first
  keeps the role, and the only cure is to start again from a backup or an empty folder.
- A browser is logged in to one account at a time, in all of its tabs and on both pages.
- Accounts can't be deleted, since a regular could then return under the same name as a first-timer.
