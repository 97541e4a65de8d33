# Notes

## Open questions about the spec
- **What form do the port's rest rules take?** The spec doesn't say. We take a least rest after each
  job, and any number of limits of the form "at most so much work in any period of this length".
- **Is a pilot judged now, or at the movement's planned start?** Now, when the job is assigned, since
  a call breaks a pilot's rest. So a pilot who would be rested by the planned start is passed over,
  and a job that's assigned days ahead holds its pilot for those days.
- **When does a pilot's work end, if the job is canceled after boarding?** When the pilot reports
  finishing. They're still on the ship, and otherwise a dispatcher could start their rest early.

## What must always hold
1. No pilot is given a job, or boards a ship, without the rest that the port requires, whoever asks.
2. No pilot is given a ship that's too big for their license, or two jobs at once.
3. A job goes to the first pilot in line who qualifies, and that pilot goes to the back. If nobody
   qualifies, the job stays open, nobody moves, and the dispatcher is told why.
4. A cancellation before boarding gives the pilot the same turn back, and one after boarding doesn't.
   Nothing else changes a pilot's turn.
5. What has been recorded about a job is never lost or rewritten.
6. People do only what their role allows, and agents and pilots see only their own jobs.
