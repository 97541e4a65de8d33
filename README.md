# Pilot Rotation Board

An HTTP service that assigns harbor pilots to ship movements in turn. An agent requests a movement, a
dispatcher has the service assign it, and the pilot reports boarding and finishing. The job goes to the
first pilot in line who is free, licensed for the ship and rested, and nobody can override that.
Anyone can make an account, but it can do nothing until an admin gives it a role.
NOTES.md has the rules, and the choices that SPEC.md left open.

## Running it

    stet build
    ADMIN_NAME=admin ADMIN_PASSWORD='a long password' tmp/main

| Setting | Default | What it is |
|-|-|-|
| `ADMIN_NAME`, `ADMIN_PASSWORD` | | An admin to add, the first time that this name is given |
| `PORT_RULES` | `port-rules.json` | The port's rest rules and license classes, read at startup |
| `DATA` | `data` | The folder for its data |
| `STET_MEMORY` | the machine's | The most memory to use, such as `2G`. NOTES.md says what a full store stops |
| `HOST`, `PORT` | `127.0.0.1`, `8080` | Where it listens |

**The numbers in port-rules.json are only an example,** so put your port's in their place.
`minutes_after_job` is the least rest after each job. Each of `work_limits` is the most work in any
period of that length, up to 31 days. A license class has no limit on a measure that it leaves out.

`rest` may also have `least_job_minutes`, from 1 to 44,640 and no more than any `max_work_minutes`. It's 1 if
it's left out. Wherever rest is judged, a job counts as at least that long, whatever its `expected_minutes`.
**Longer estimates are still taken on trust,** so a job that outlasts both can take its pilot over a work limit.

The file may have a top-level `notice_minutes`, the time from a pilot's call to boarding, from 0 to 1,440.
It's 0 if it's left out, and only the forecast uses it.

## Trying it

    call() { curl -s -X "$2" "127.0.0.1:8080$3" -H "Authorization: Bearer $1" ${4:+--json "$4"}; echo; }
    field() { python3 -c "import json, sys; print(json.load(sys.stdin)['$1'])"; }
    enter() { curl -s "127.0.0.1:8080/$1" -d "name=$2&password=a+long+password" | field token; }
    appoint() { call "$admin" PUT "/people/$(call "$1" GET /me | field id)/role" "$2"; }

    admin=$(enter login admin) ann=$(enter join ann) dee=$(enter join dee) pia=$(enter join pia)
    appoint "$ann" '{"role": "agent"}'
    appoint "$dee" '{"role": "dispatcher"}'
    appoint "$pia" '{"role": "pilot", "license": "second"}'

    movement='{"ship": {"name": "Tern", "length_m": 180, "draft_m": 9.5, "gross_tonnage": 24000},
      "from": "sea", "to": "berth 4", "starts_at": "2027-03-01T10:00:00Z", "expected_minutes": 90}'
    job=$(call "$ann" POST /jobs "$movement" | field id)
    call "$dee" POST "/jobs/$job/assign"
    call "$pia" POST "/jobs/$job/board"
    call "$pia" POST "/jobs/$job/finish"

    job=$(call "$ann" POST /jobs "$movement" | field id)
    call "$dee" POST "/jobs/$job/assign"

Pia now has to rest, so that last call gets 409, and the job stays open:

    {"error": "nobody_qualifies", "message": "no pilot is free, licensed for this ship and rested",
     "pilots": [{"id": "…", "name": "pia", "reasons": ["needs_rest"], "rested_at": "…"}]}

The other reasons are `busy`, `not_licensed` and `on_leave`.

## Routes

| Route | Who | What it does |
|-|-|-|
| `POST /join`, `POST /login` | anyone | Takes `name` and `password`, and returns a bearer `token` |
| `GET /me`, `POST /logout` | signed in | Shows the caller's id and role, or ends their token |
| `PUT /me/password` | signed in | Takes `old_password` and `password` |
| `GET /people` | admin | Lists the accounts |
| `PUT /people/:id/role` | admin | Sets `role` to `admin`, `dispatcher`, `agent`, `unassigned`, or `pilot` with a `license` |
| `GET /rules` | any role | Shows the port's rules |
| `GET /pilots` | admin, dispatcher, pilot | Shows the line in order, and who is busy, resting or on leave |
| `PUT /pilots/:id/leave` | dispatcher | Sets `on_leave` |
| `POST /jobs` | agent | Requests a movement, whose `starts_at` is in the years 2000 to 2099 in UTC |
| `GET /jobs`, `GET /jobs/:id` | any role | The history, newest first. Agents and pilots see only their own |
| `POST /jobs/:id/assign` | dispatcher | Gives an open job to the next pilot who qualifies |
| `POST /jobs/:id/board` | its pilot | Reports boarding, now or at an earlier time `at` |
| `POST /jobs/:id/finish` | its pilot | Reports finishing, which can't be backdated |
| `POST /jobs/:id/cancel` | its agent, dispatcher | Cancels a job that isn't over |
| `POST /jobs/:id/amend` | its agent, dispatcher | Changes the `starts_at` or `draft_m` of a job that's open or assigned |
| `GET /forecast` | any role | Says who would be called when, over the next `hours` |
| `GET /healthz` | anyone | Says that the service is up |

`GET /jobs` filters by `status` (`open`, `assigned`, `underway`, `finished` or `canceled`) and by
`person`, the id of the job's agent or pilot. It and `GET /people` return `items`, up to a `limit` of 200,
and a `next` to pass as `from`. To retry a write safely, send an `Idempotency-Key` header.

## Stopping a stolen token

Setting someone's role to `unassigned`, even if it already is, ends every token that they have. Those get 401 for
good, even on a repeated request, and the person may sign in again. No other change of role or license ends a token.
**This doesn't stop a thief who knows the password,** who can sign in again too.

## Pilots who were on leave

A job keeps the pilots who were ahead of its pilot when it was assigned, and would have qualified but for their
leave. They're in the line's order then, and stay on the job whatever happens later:

    "passed_on_leave": [{"id": "…", "name": "pia"}]

Only dispatchers and admins are shown this, wherever they get the job itself, so not in a forecast. It's left out when
it's empty, and on jobs that were assigned by a build that didn't keep it.

## Amending a job

Send `starts_at`, `draft_m` or both to `/amend`, with the same limits as in a request. One that's left out or null
stays as it was. The job keeps its id, any pilot, and its place in the order requested. From then on it also shows
`amendments`, oldest first, each with both values as they were just before it:

    "amendments": [{"by": {"id": "…", "name": "ann"}, "at": "2027-03-01T09:10:00.000Z",
                    "old_starts_at": "2027-03-01T10:00:00.000Z", "old_draft_m": 9.50}]

Sending the values that the job already has adds no entry. A body with neither value, a bad one or any other field
gets 400, and otherwise the first of these that applies:

| Refusal | When |
|-|-|
| 409 `too_late` | The job is underway, finished or canceled |
| 409 `too_many_amendments` | It has 50 entries, and this would add another |
| 409 `not_licensed` | It's assigned, the draft would be deeper, and its pilot's license wouldn't cover the ship |

**A ship that's too deep for its pilot needs another,** so cancel that job and request it again.

## Reporting boarding late

A pilot who couldn't report at once sends `{"at": "2027-03-01T09:30:00Z"}` to `/board`. Their work counts from
then, and the job shows the time of the report as `boarding_reported_at`. If the job was canceled meanwhile, it
stays canceled, but the pilot is busy until they report finishing, and goes to the back of the line.

No body, `{}` and an `at` of null all mean now. A report gets 400 for any other field, any query parameter, a body
that isn't JSON or an unreadable time, and otherwise the first of these that applies:

| Refusal | When |
|-|-|
| 409 `not_assigned` | A boarding is already recorded |
| 409 `other_job` | The job is canceled, and the pilot holds another, or has boarded one since this was assigned |
| 422 `bad_time` | `at` is before `assigned_at`, after any `canceled_at`, or in the future |
| 409 `not_licensed` | The pilot's present license doesn't cover the ship |
| 409 `needs_rest` | The pilot wasn't rested as of `at` |

## The forecast

`GET /forecast?hours=24` plays the board forward from now (`as_of`) to `until`, ends included. `hours` is a
whole number from 1 to 72, and 24 if it's left out. **A forecast is no booking.** It changes nothing and reserves
nobody, a dispatcher still has to assign each job, and the next request or a late ship can change it. It assumes:

- An open job falls due `notice_minutes` before its `starts_at`, or now if that's past. It's called at the first
  moment from then that someone qualifies, by the real rules, counting the work that's forecast so far.
- A job that's waiting doesn't hold up others. At one moment, finishing comes first, and then jobs are tried by
  `starts_at`, with ties in the order requested.
- An assigned pilot boards at the latest of `starts_at`, `notice_minutes` after the assignment, and now. One who
  would be refused boarding then stays busy throughout.
- A pilot aboard, even on a canceled job, finishes `expected_minutes` or `least_job_minutes` after boarding,
  whichever is more, or now if that's past.
- Leave, licenses and roles stay as they are, and nothing is requested, amended or canceled.

Dispatchers and admins get every open job that's due by `until`, in the order that jobs are tried. Here the notice
is an hour, and the Tern has to wait an hour for Pia to be rested:

    {"as_of": "2027-03-02T14:00:00.000Z", "until": "2027-03-03T14:00:00.000Z", "jobs": [
      {"id": "…", "ship": {"name": "Tern", "length_m": 180.00, "draft_m": 9.50, "gross_tonnage": 24000},
       "starts_at": "2027-03-02T15:00:00.000Z", "due_at": "2027-03-02T14:00:00.000Z",
       "pilot": {"id": "…", "name": "pia"}, "call_at": "2027-03-02T15:00:00.000Z",
       "boards_at": "2027-03-02T16:00:00.000Z", "finishes_at": "2027-03-02T17:00:00.000Z", "late_minutes": 60,
       "pilots": [{"id": "…", "name": "pia", "reasons": ["needs_rest"], "rested_at": "2027-03-02T15:00:00.000Z"},
                  {"id": "…", "name": "jo", "reasons": ["busy"]}]}]}

A job has the fields from `pilot` to `late_minutes` only if it's called by `until`. It has `pilots` only if it isn't
called at its `due_at`, and they're as the refusal of its assignment would list them then.

`blocked` has every `assigned` job whose pilot would be refused boarding at the time that's assumed, even if that's
after `until`. They're ordered by `starts_at`, with ties in the order requested, and the field is left out if the
caller's list is empty. `reason` is the first that applies of `not_a_pilot`, `not_licensed` and `needs_rest`:

    "blocked": [{"id": "…", "ship": {"name": "Skua", …}, "starts_at": "2027-03-02T18:00:00.000Z",
                 "pilot": {"id": "…", "name": "jo"}, "reason": "not_licensed"}]

In both lists, an agent gets only their own jobs, without `pilot`, `pilots` or `reason`. A pilot gets only `as_of`,
`until` and `next_call_at`, which is left out if they have no call. The times that they see may depend on other
people's jobs.

## What's proved, and what isn't

**Proved for every route,** and checked again on each change as it runs (src/safeguards.stet):
- A job goes only to the first pilot in line who is free, licensed, rested and not on leave, and they go
  to the back. A boarding is recorded only if the pilot is licensed now, and was rested when they boarded.
- A job that's assigned records just the pilots ahead of its own who would have qualified but for their leave.
- An assigned ship's draft is made deeper only if its pilot's license then covers the ship.
- A job's record is only added to, except that an amendment changes its start and draft. That happens only while
  it's open or assigned, and adds an entry with the caller, the time and both old values. So what was first
  requested, and who changed it when, is never lost.
- A job's steps come in order, and each is recorded with the server's time. A late report also gives an earlier
  time of boarding, at which the pilot had the job. If the clock is set back, finishing is still recorded as no
  earlier than the report of boarding.
- A new or changed `starts_at` has passed the check of its year. That this allows just 2000 to 2099 is only tested.
- Only an agent requests a job, only a dispatcher assigns it or sets leave, only its pilot boards and
  finishes, and only its agent or a dispatcher amends or cancels it.
- Only an admin gives licenses and roles, apart from the admin who comes from the settings. Nobody who is
  signed in changes the port's rules, and no pilot is forgotten.
- Nobody has two jobs. Finishing logs the time aboard as work, and nothing else changes a pilot's log.
- A cancellation before boarding gives back the turn that was spent. Nothing else moves a turn, apart from
  taking a job or reporting a canceled one late, and both send the pilot to the back.

The last two assume that the data is consistent (src/consistency.stet): no two pilots share a turn, nobody else
holds one that may be given back, and a pilot's log has every job that they finished within 31 days of their latest.
It's proved that a new store starts that way and every route keeps it so, but nothing checks data from elsewhere.

**Proved of the functions that the routes call:**
- A pilot counts as rested only if `minutes_after_job` has passed since every job that they've finished, and their
  logged work and the new job fit within every work limit. The new job counts at its `expected_minutes` or the
  port's `least_job_minutes`, whichever is more, so one that runs longer can still go over a limit.
- No estimate makes a pilot count as rested who wouldn't be for a job of the port's least length.
- Reporting boarding late and then finishing never makes anyone rested sooner than reporting without `at` would,
  or than not reporting at all.
- A valid step isn't refused, unless the caller's role has ended or the change can't be saved. A step that's
  refused changes nothing.
  - Assigning an open job is refused only if nobody qualifies.
  - Boarding an assigned job now is refused only if its pilot is no longer licensed or rested.
  - A late report is refused exactly when the table under "Reporting boarding late" says so.
  - A pilot who is aboard can finish, and a job that isn't over can be canceled.
- An amendment sets the values that it's given, and changes nothing else but that job's list of amendments. It's
  refused exactly when the table under "Amending a job" says so, and then changes nothing.
- A pilot who could report boarding their job just before it's amended still can just after. If their license or
  the port's rules change later, a deeper draft may stop them where the old one wouldn't have.
- Each role is allowed just the actions that the table of routes lists for it.
- Every route that replies with a job does so only for its agent, its pilot, a dispatcher or an admin.
  Looking up someone else's job by its id gets the same refusal as if it didn't exist.
- A job's reply has the ship, places, ids, times and amendments that were recorded, each in its own field.
- It has `passed_on_leave` just when that isn't empty and the caller is a dispatcher or an admin.
- When nobody qualifies, the reply lists each pilot in line with exactly the reasons that apply.
- `rested_at` is the first moment that a pilot is rested for the refused job, and the line's `resting_until` is the
  same for a job of the least length. Both count only finished work, so a busy pilot may need longer.
- A forecast calls the first pilot in line who qualifies on its own copy of the board. It never moves past a moment
  when someone there qualifies for a job that's due. That the copy has the right jobs, times, turns and work, and is
  played through to `until`, is only tested. **So it isn't proved that a forecast matches what would really happen.**
- A forecast lists for an agent only their own jobs, open or blocked, and gives them no pilot or reason. A pilot
  gets no jobs, and only the time of their own earliest call.
- When someone's role changes, the store is told not to replay their earlier replies if they repeat a request.
- The store is told to end someone's tokens whenever their role is set to `unassigned`, and not for another role.

**Where the proofs stop:**
- They take the store, sign-in and the clock on trust, and a ship's size as it was entered.
- To them a pilot is an account, and work is what that account has reported. So they don't cover unreported time,
  time whose report was refused, an `at` that isn't true or a second account.
- They don't rule out a panic, but a request that panics saves nothing.
- Those about replies end at the record that's turned into JSON.
- A new route is outside the proof of who sees a job unless it uses `JobView.of`, `EntryView.of` or `BlockedView.of`,
  and outside the ones about repeated requests and tokens unless it sets roles by `give_role`.

**Checked by the compiler:** asking for a forecast saves nothing.

**Only checked at run time:** an agent's limits of 1,000 open jobs and 2,000 requests a day.

**Only tested:**
- That each route asks for the right action as the real caller, passes on the right job and time, and saves
  the movement, amendment, role, license or leave that was sent.
- Which refusal a late report or an amendment gets, which bodies get 400, and that data from an earlier build
  still opens.
- That no field or parameter of an accepted report of boarding is ignored.
- That an ended token gets 401 for good, and that other tokens go on working.
- That `passed_on_leave` is in the line's order, and has nobody twice.
- That a list has just the jobs that fit its filters, in order, and that people's names in replies are right.
- That no reply to another agent or pilot depends on whether an agent's open job exists, apart from the times in
  a forecast, and that a retry after a change of role shows nothing.
- That a forecast lists the right jobs in order, with the right times, and that looking further ahead changes no
  call. It's compared with a dispatcher and pilots who take the real steps, a minute at a time.
- That `blocked` has the right jobs and reasons, in order. It's compared with pilots who really try to board.
- That a forecast for 50 pilots and 1,000 jobs takes under two seconds. With a month's history, that was measured
  by hand: 0.3 s with 6,000 past jobs, and 1.4 to 1.9 s with 62,000.
- That a job's four steps work when requests first get 507. That's tried on the built server, with jobs of many sizes.
- Reading the port's file, requests that race, and recovery from crashes and disk faults.

One test also compares the whole server with a plain model.
