# Notes

## What must always hold
1. No pilot is given a job, or boards a ship, without the rest that the port requires, whoever asks. No estimate
   gets a pilot a job that they'd be refused at the port's least length.
2. No pilot is given a ship that's too big for their license, whether by an assignment or an amendment. No pilot
   has two jobs at once, even by a late report.
3. A job goes to the first pilot in line who qualifies, and that pilot goes to the back. Whenever leave alone costs
   a pilot the job, its record says so for good. If nobody qualifies, the job stays open, nobody moves, and the
   dispatcher is told why.
4. A cancellation before boarding gives the pilot the same turn back, and one after boarding doesn't.
   So a pilot who then reports that they had boarded goes to the back. Nothing else changes a pilot's turn.
5. A job's steps are recorded in order, when they happen, except that its pilot may report boarding late. The record
   is never lost or rewritten, so what was first requested, and who changed it when, can always be read from the job.
6. A report of boarding that's accepted has had none of its fields or parameters ignored. A late one can only add
   to a pilot's work, and never makes anyone rested sooner.
7. An amendment changes nothing but that job's start time, draft and list of amendments. One that's refused
   changes nothing at all.
8. People do only what their role allows. Agents and pilots see only their own jobs, so a forecast never shows them
   the id, ship or people of another, though its times may depend on such jobs.
9. Repeating a request never shows what a former role could see, and a token that someone had when their role was
   set to `unassigned` never works again.
10. If all goes as a forecast assumes, assigning each job at its `call_at` gives it to the pilot shown, and nobody
    qualified for it sooner once it was due. Looking further ahead never changes a call that a shorter look shows.
11. Asking for a forecast changes nothing and reserves nobody.
12. Assigning, boarding, finishing and canceling still work when requests first get 507, with or without an
    `Idempotency-Key`.

## Other rules

### The line
- A new pilot joins the back of the line.
- A pilot on leave keeps their place and is passed over, so they usually come back near the front. Leave
  earns no extra turns, and doesn't take away a job that they already have.
- Turns that are given back rank in the order that they had before, whichever was canceled first.
- If an assigned pilot can't go, a dispatcher puts them on leave and cancels the job, and the agent requests
  it again. Without the leave, they have their turn back and would get it again.
- The line shows every pilot who is resting and until when, and the id of the job that each busy pilot is on.
  That id shows when the job was requested, but doesn't open it.

### Work and rest
- Rest is judged when a job is assigned, and not at its planned start, since a call breaks a pilot's rest.
  So a pilot who would be rested by then is passed over, and a job that's assigned days ahead holds its
  pilot for those days.
- Work is the time from boarding until the pilot reports finishing, by the server's clock. Being assigned isn't
  work. A cancellation doesn't end it, or a dispatcher could start a pilot's rest early.
- A late report of boarding has no deadline. Nobody can correct a report, so one of finishing that's late counts
  the extra time.
- A finished job counts at its real length, whether that's longer or shorter than its estimate. A job whose
  estimate is longer than a work limit can never be assigned.
- Whether a pilot has boarded another job since this one was assigned goes by the other's `boarded_at`, and
  not by when it was reported. A time that overlaps a job that they boarded earlier gets `needs_rest`.
- If the clock is set back past a pilot's report of boarding, they can still finish, as of that report.

### Licenses and the port's file
- A change to the port's file applies from the next start, to past work too. A class that it drops covers no ship.
- A pilot whose license or rest no longer allows their job can't board it. Its start can still be amended and its
  draft made less, and they can board if the license then covers the ship.

### Start times and the forecast
- Only the forecast goes by a job's `starts_at`. Dispatchers choose which open job to assign, and when, and a pilot
  may board at once.
- A pilot's `next_call_at` is for a job that's still open, so a job that they already have isn't a call.
- A job's `pilots` are as they'd be when its turn comes to be tried, so they count the calls for jobs ahead
  of it at the same moment. With nobody in the line, it's an empty list.

### Accounts and roles
- A person has one role, and an admin can't change their own.
- A pilot whose role is ended leaves the line, and can't report on a job that they hold. If they're
  appointed again, they have the turn, the job and the past work that they had.
- An admin may end the role of a pilot who is aboard, so that a stolen account can be stopped at once.
  Nobody can finish the job until they're appointed again, and all that time counts as work.
- A token lasts for 30 days at most, and then its owner has to sign in again.

## Limits

### What the service can't tell
- Time aboard doesn't count if its late report is refused. Until a pilot reports on a canceled job, they count
  as free and rested, and once they've boarded another, it's too late. Time is also lost if their license or
  the port's rules have changed against the job.
- The server's clock is taken on trust. Setting it back during a job takes that much off the pilot's work, and a
  job that's finished while it's a year fast keeps its pilot resting for that year.
- A draft is taken on trust. Someone who raises it before the job is assigned, and lowers it afterwards, has
  junior pilots passed over, though the job's amendments show who did it. A job whose correction was refused shows
  the old draft, and its pilot can board until it's canceled.
- A job with a mistyped past year is due now, and delays others in the forecast. Like any overdue job, it stays
  there until it's assigned, canceled or moved later.
- Renaming a license class gives no warning. Its pilots look free in the line, but are passed over as
  `not_licensed` until they're given the new class.
- A dispatcher can use leave to choose who gets a job. The job shows who was passed over, but not who set
  their leave. An assignment that's refused records nothing, even if leave alone was the reason.

### Accounts
- Names can look alike, so an admin should appoint by the id that the person gives.
- There's no password reset, so someone who forgets theirs needs a new account. Nothing checks for second
  accounts. A pilot's has none of their past work, so the admin has to wait until they're rested to appoint it.
- A build that didn't end tokens may have left some that work, although their owner's role was ended. Setting
  it to `unassigned` again ends them.

### Sizes and quotas
- A ship's or a place's name may have 100 characters. Lengths and drafts are in meters, to two places.
- Once a job has 50 amendments, correcting its draft takes a cancellation.
- An agent may have 1,000 open jobs, and may request 2,000 in a day, from midnight UTC, even if they're
  canceled. A stranger may make 600 accounts an hour from one address.
- Replies that are kept for an `Idempotency-Key` take memory and disk, outside an agent's quotas.
- A forecast lists every pilot for each job that waits, and has to fit in a request's 256 MiB. With 50 pilots,
  10,000 waiting jobs fit, but 19,000 get 507, whoever asks. Someone with four or more long forecasts running
  may get 429 for another.

### Storage
- The history and the accounts are kept in memory for good.
- A full store stops requesting and amending jobs, which get 507 from 8 MiB short of 70% of `STET_MEMORY`. With 128M,
  that's about 36,000 jobs with the longest names. A large forecast or list may get 503. Everything else, including
  signing in, uses the room that's left, which holds some thousands of steps.
- That room is gone at 75%, or at 70% for someone who has used 1,000 keys in a day. A step that adds much then gets 507
  too: one with a key whose reply is about 700 to 2,000 bytes, or an assignment that passes many pilots on leave. So
  does setting leave with a key. Joining and signing in may then get 503, and get 507 from 77%. A store that an earlier
  build filled has no such room, and only more memory makes any that lasts.
- Once memory is half full, a reply of over 2,000 bytes, as for a job with ten amendments, isn't kept. Repeating its
  request with the same key then gets 409 `already_done`, and isn't done again.
- `/healthz` says `ok` even while nothing can be saved.
