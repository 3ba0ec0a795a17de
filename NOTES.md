# Notes

## Open questions about the spec
- **Who is a student?** Anyone who signs up, since the spec gives no roster. Someone with a second
  account is a first-timer on it, so TAs are shown each account's name. One stranger can also fill
  the queue in seconds, or open so many streams that nobody can log in, and staff can't bar an
  account. A roster or a course code would stop that. Until then, keep strangers off the server.
- **Has a student who leaves once they're called been helped?** Yes, or a regular could hide their
  help. So someone who gives up just as they're called is a returning student for the rest of the
  day.
- **Can students reach a kiosk?** They're assumed not to. Whoever holds its key can pull every
  student, read their questions, and mark them as helped.
- **Where does a skipped student go?** To the back, with their wait started again. If they kept
  their wait, the next pull would always bring them straight back. The pull rule still applies, so
  a skipped first-timer is next again if only returning students are waiting, and can lose their
  place within seconds. The alternative is to hold them back for one pull or a few minutes.
- **What does "back to wait once" mean for a second skip?** It takes them out of the queue. They may
  join again.
- **Can the wait really be bounded?** Not if TAs pull too slowly, or not at all. The maximum wait
  bounds how long someone can be overtaken: from then on, only those who came earlier go first.
- **Which day has a call that spans midnight?** The day that it began, so that student is a
  first-timer straight afterward. The alternative is the day that it ended.

## Rules that must always hold
1. A TA gets the longest-waiting student who is at or past the maximum wait. If there's none, they
   get the earliest first-timer, and otherwise the earliest returning student.
2. Once I've waited the maximum, nobody who came after me is seen before me, unless the maximum is
   raised. Setting the clock back costs me 10 seconds at most.
3. Positions run from 1 to the queue's length with no gaps or repeats, and number 1 is seen next.
4. I'm never in the queue twice, and two TAs never get me at once.
5. Someone leaving never changes the order of the rest of us.
6. If I'm skipped I go back to wait, but only once, and it doesn't count as being helped.
7. No other student can read my question or take me out of the queue.
8. I rank as returning if I had a call today that ended as help, and for no other reason.

## Other rules
- A server runs one course, with one queue. The instructor may do all that a TA may.
- The maximum wait is 1 to 1,440 minutes, and starts at 30. A change applies to those already
  waiting.
- Time while the server is stopped counts as waiting, but may be lost if the clock is set back then.
  Setting the clock forward counts as waiting too, even if that puts it right.
- A call keeps the time that the machine's clock gave it. If that's set back, an open call lasts
  longer, and help counts only on the date that it was given.
- At the course's midnight everyone is a first-timer again. The queue isn't emptied.
- A call counts as help, at the time that it began, unless it ends in a skip. It's also finished if
  the student leaves or joins again, or after an hour. It can't be skipped after that.
- A TA may have several calls open, and may end anyone's. A kiosk may end only its own, and can't
  list the queue.
- A student who joins again starts a new visit, at the back, and may be skipped once more.
- A question has 1 to 500 characters, and a kiosk's label 1 to 80. Neither can be blank.
- Joining is refused while 1,000 are waiting, but a skipped student always gets back in.
- A page shows a change that comes only from time passing, such as someone reaching the maximum
  wait, within about a second. In that second, two pages may show the same position.
- An account may have 10 streams open, and one address may sign up 2,000 accounts an hour.
- A name has up to 64 bytes, with no slash and no space at either end. Case doesn't matter.
- A password can't be changed or reset.
- A browser is logged in to one account at a time, in all of its tabs.
- Accounts can't be deleted, since a regular could then return under the same name as a first-timer.
