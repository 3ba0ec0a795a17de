# Notes

## Open questions about the spec
- **Where does a skipped student go?** To the back, with their wait started again. If they kept
  their wait, the next pull would always bring them straight back. The pull rule still applies, so
  a skipped first-timer is next again if only returning students are waiting.
- **What does "back to wait once" mean for a second skip?** It takes them out of the queue. They may
  join again.
- **Can the wait really be bounded?** Not if TAs pull too slowly, or not at all. The maximum wait
  bounds how long someone can be overtaken: from then on, only those who came earlier go first.
- **Who is a student?** Anyone who signs up, since the spec gives no roster. Someone with a second
  account would be a first-timer on it, so TAs are shown each account's name.

## Rules that must always hold
1. A TA gets the longest-waiting student who is at or past the maximum wait. If there's none, they
   get the earliest first-timer, and otherwise the earliest returning student.
2. Once I've waited the maximum, nobody who came after me is seen before me.
3. Positions run from 1 to the queue's length with no gaps or repeats, and number 1 is seen next.
4. I'm never in the queue twice, and two TAs never get me at once.
5. Someone leaving never changes the order of the rest of us.
6. If I'm skipped I go back to wait, but only once, and it doesn't count as being helped.
7. No other student can read my question or take me out of the queue.
