# Notes

## Open questions about the spec
- **What form do the port's rest rules take?** The spec doesn't say. We take a least rest after each
  job, and any number of limits of the form "at most so much work in any period of this length".
- **Is a pilot judged now, or at the movement's planned start?** Now, when the job is assigned, since
  a call breaks a pilot's rest. So a pilot who would be rested by the planned start is passed over,
  and a job that's assigned days ahead holds its pilot for those days.
- **Who vouches for a job's length?** Only its agent. One who is refused an eight-hour job can request it
  again as five minutes, and the pilot then goes over a work limit. The port could set a least length.
- **When does a pilot's work end, if the job is canceled after boarding?** When the pilot reports
  finishing. They're still on the ship, and otherwise a dispatcher could start their rest early.
- **May anyone correct a pilot's reports?** No, since that would be a way to override rest. So a pilot
  who reports finishing late has the extra time counted as work, and time aboard before they report
  boarding isn't counted. If the job is canceled before that report, none of it counts, and they're due
  no rest. A way to add work, but never remove it, would close that.
- **What if the server's clock is wrong?** Its times stand. Setting it back during a job takes that much off
  the pilot's work, and a job that's finished while it's a year fast keeps its pilot resting for that year.
- **What if an assigned pilot can't go?** A dispatcher puts them on leave and cancels the job, and the agent
  requests it again. Without the leave, they have their turn back and would get it again.
- **May an admin end the role of a pilot who is aboard?** Yes, so that a stolen account can be stopped at
  once. But then nobody can finish the job until they're appointed again, and all that time counts as work.
- **What about a forgotten password?** There's no reset, as the service sends no mail. The person needs a
  new account. A pilot's new account has none of their past work, so the admin has to wait until
  they're rested before appointing it. Nothing checks that.
- **What may a pilot know of other pilots' jobs?** The line shows who is resting and until when, and the id
  of the job that each busy pilot is on. That id shows when the job was requested, but doesn't open it.
- **How much may be stored?** The history and the accounts are kept in memory for good, and once it's full,
  requesting a job and signing in fail. An agent may request 2,000 jobs a day, which is our number, and
  a stranger may make 600 accounts an hour from one address.
- **How far off may `starts_at` be?** Any distance. A year past 9999 in UTC is shown as `+010000-…`, which some
  clients can't read, and it stays in the history. It could be limited to a few years either way.

## What must always hold
1. No pilot is given a job, or boards a ship, without the rest that the port requires, whoever asks.
2. No pilot is given a ship that's too big for their license, or two jobs at once.
3. A job goes to the first pilot in line who qualifies, and that pilot goes to the back. If nobody
   qualifies, the job stays open, nobody moves, and the dispatcher is told why.
4. A cancellation before boarding gives the pilot the same turn back, and one after boarding doesn't.
   Nothing else changes a pilot's turn.
5. A job's steps are recorded in order, when they happen, and the record is never lost or rewritten.
6. People do only what their role allows, and agents and pilots see only their own jobs. Repeating a
   request never shows what a former role could see.

## Other rules
- A pilot on leave keeps their place and is passed over, so they usually come back near the front. Leave
  earns no extra turns, and doesn't take away a job that they already have.
- Turns that are given back rank in the order that they had before, whichever was canceled first.
- A new pilot joins the back of the line. A pilot who is passed over, or gets a new license, keeps their place.
- A pilot whose role is ended leaves the line, and can't report on a job that they hold. If they're
  appointed again, they have the turn, the job and the past work that they had.
- Work is the time from boarding to finishing, by the server's clock. Being assigned isn't work.
- A work limit counts the new job at the agent's `expected_minutes`. If it runs over, the real time
  counts against the pilot's next job. A job that's longer than a limit can never be assigned.
- A job's `starts_at` is only for people to read. Dispatchers choose which open job to assign, and when.
- A change to the port's file applies from the next start, to past work too. A class that it drops covers
  no ship. A pilot whose license or rest no longer allows their job can't board it.
- If the clock is set back past a pilot's boarding, they can still finish, as of when they boarded.
- Anyone can make an account, but it can do nothing until an admin gives it a role. A person has one
  role, and an admin can't change their own. Accounts are never deleted, since the history names them.
- A token lasts for 30 days at most, and then its owner has to sign in again.
- An agent may have 1,000 open jobs, and may request 2,000 in a day, from midnight UTC, even if they're
  canceled.
- A ship's or a place's name may have 100 characters. Lengths and drafts are in meters, to two places.
