# Notes

## Open questions about the spec
None.

## What must always hold
1. No pilot is given a job, or boards a ship, without the rest that the port requires, whoever asks.
2. No pilot is given a ship that's too big for their license, or two jobs at once. Nor does an amendment
   make their ship too big for it.
3. A job goes to the first pilot in line who qualifies, and that pilot goes to the back. If nobody
   qualifies, the job stays open, nobody moves, and the dispatcher is told why.
4. A cancellation before boarding gives the pilot the same turn back, and one after boarding doesn't.
   So a pilot who then reports that they had boarded goes to the back. Nothing else changes a pilot's turn.
5. A job's steps are recorded in order, when they happen, except that its pilot may report boarding late.
   The record is never lost or rewritten, so an amendment keeps the values that it replaces.
6. People do only what their role allows, and agents and pilots see only their own jobs. Repeating a
   request never shows what a former role could see.
7. No estimate gets a pilot a job that they'd be refused at the port's least length.
8. A late report of boarding can only add to a pilot's work. It never makes anyone rested sooner, or gives
   a pilot two jobs.
9. If all goes as a forecast assumes, assigning each job at its `call_at` gives it to the pilot shown, and
   nobody qualified for it sooner once it was due.
10. Asking for a forecast changes nothing and reserves nobody. Looking further ahead never changes a call
    that a shorter look shows.
11. A forecast never shows an agent or a pilot the id, ship or people of a job that isn't theirs. The times
    that it shows them may depend on such jobs.
12. An amendment changes nothing but that job's start time, draft and list of amendments. One that's refused
    changes nothing at all.
13. What was first requested, and who changed it when, can always be read from the job.
14. A report of boarding that's accepted has had none of its fields or parameters ignored.
15. A token that someone had when their role was set to `unassigned` never works again.
16. Whenever leave alone costs a pilot a job, that job's record says so for good.
17. Assigning, boarding, finishing and canceling still work when requests first get 507, with or without an
    `Idempotency-Key`.

## Other rules
- The port's rest rules are a least rest after each job, and any number of limits of the form "at most so
  much work in any period of this length".
- Rest is judged when a job is assigned, and not at its planned start, since a call breaks a pilot's rest.
  So a pilot who would be rested by then is passed over, and a job that's assigned days ahead holds its
  pilot for those days.
- A pilot on leave keeps their place and is passed over, so they usually come back near the front. Leave
  earns no extra turns, and doesn't take away a job that they already have.
- Turns that are given back rank in the order that they had before, whichever was canceled first.
- If an assigned pilot can't go, a dispatcher puts them on leave and cancels the job, and the agent requests
  it again. Without the leave, they have their turn back and would get it again.
- A new pilot joins the back of the line. A pilot who is passed over, or gets a new license, keeps their place.
- A pilot whose role is ended leaves the line, and can't report on a job that they hold. If they're
  appointed again, they have the turn, the job and the past work that they had.
- An admin may end the role of a pilot who is aboard, so that a stolen account can be stopped at once.
  Nobody can finish the job until they're appointed again, and all that time counts as work.
- Work is the time from boarding to finishing, by the server's clock. Being assigned isn't work.
- Work ends only when the pilot reports finishing, even if the job was canceled, or a dispatcher could start
  their rest early. Nobody can correct a report, so one of finishing that's late counts the extra time.
- Wherever rest is judged, a job counts at the agent's `expected_minutes` or the port's `least_job_minutes`,
  whichever is more. Once it's finished, it counts at its real length, whether that's longer or shorter.
  A job that's longer than a limit can never be assigned.
- Only the forecast goes by a job's `starts_at` and the port's `notice_minutes`. Dispatchers choose which
  open job to assign, and when, and a pilot may board at once.
- A job that's overdue stays in the forecast, due now, until it's assigned, canceled or moved later.
- An amendment to a draft that's too deep for the assigned pilot is refused, so the job has to be canceled and
  requested again.
- If a pilot's license has stopped covering a job that they hold, its start can still be amended, and its draft
  made less. They can board only if the license then covers it.
- A pilot's `next_call_at` is for a job that's still open, so a job that they already have isn't a call.
- A job's `pilots` are as they'd be when its turn comes to be tried, so they count the calls for jobs ahead
  of it at the same moment. With nobody in the line, it's an empty list.
- A change to the port's file applies from the next start, to past work too. A class that it drops covers
  no ship. A pilot whose license or rest no longer allows their job can't board it.
- Whether a pilot has boarded another job since this one was assigned goes by the other's `boarded_at`, and
  not by when it was reported. A time that overlaps a job that they boarded earlier gets `needs_rest`.
- A late report has no deadline, and all the time until the pilot reports finishing is work.
- If the clock is set back past a pilot's report of boarding, they can still finish, as of that report.
- Anyone can make an account, but it can do nothing until an admin gives it a role. A person has one
  role, and an admin can't change their own.
- The line shows every pilot who is resting and until when, and the id of the job that each busy pilot is on.
  Any pilot may see it. That id shows when the job was requested, but doesn't open it.
- A token lasts for 30 days at most, and then its owner has to sign in again.

## Limits
- Time aboard doesn't count if its late report is refused. Until a pilot reports on a canceled job, they count
  as free and rested, and once they've boarded another, it's too late. Time is also lost if their license or
  the port's rules have changed against the job.
- The server's times stand, even if its clock is wrong. Setting it back during a job takes that much off the
  pilot's work, and a job that's finished while it's a year fast keeps its pilot resting for that year.
- Tokens in data from a build that didn't end them still work, even if their owner's role was ended then. Setting
  it to `unassigned` again ends them.
- There's no password reset, so someone who forgets theirs needs a new account. Nothing checks for second
  accounts. A pilot's has none of their past work, so the admin has to wait until they're rested to appoint it.
- The history and the accounts are kept in memory for good. A stranger may make 600 accounts an hour from one address.
- A full store stops requesting and amending jobs, which get 507 from 8 MiB short of 70% of `STET_MEMORY`. With 128M,
  that's about 36,000 jobs with the longest names. A large forecast or list may get 503. Everything else still works,
  including signing in, and uses the room that's left, which holds some thousands of steps.
- That room is gone at 75%, or at 70% for someone who has used 1,000 keys in a day. A step that adds much then gets 507
  too: one with a key whose reply is about 700 to 2,000 bytes, or an assignment that passes many pilots on leave. So
  does setting leave with a key. Joining and signing in may then get 503, and get 507 from 77%. A store that an earlier
  build filled has no such room, and only more memory makes any that lasts.
- Once memory is half full, a reply of over 2,000 bytes, as for a job with ten amendments, isn't kept. Repeating its
  request with the same key then gets 409 `already_done`, and isn't done again.
- An agent may have 1,000 open jobs, and may request 2,000 in a day, from midnight UTC, even if they're
  canceled.
- A draft is taken on trust. Someone who raises it before the job is assigned, and lowers it afterwards, has
  junior pilots passed over. They keep their places, and the job's amendments show who did it.
- A dispatcher can still use leave to choose who gets a job. The job shows who was passed over, but not who set
  their leave. An assignment that's refused records nothing, even if leave alone was the reason.
- When a deeper draft is refused, the job still shows the old one, and its pilot can board until it's canceled.
- A forecast lists every pilot for each job that waits, and has to fit in a request's 256 MiB. With 50 pilots,
  10,000 waiting jobs fit, but 19,000 get 507, whoever asks. Someone with four or more long forecasts running
  may get 429 for another.
- A ship's or a place's name may have 100 characters. Lengths and drafts are in meters, to two places.
