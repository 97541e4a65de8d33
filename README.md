# Pilot Rotation Board

Harbor pilots board ships to guide them in and out of port, and they take jobs in turn. This HTTP service keeps
their rotation and the history of their jobs. An agent requests a ship movement, a dispatcher has the service assign
it, and the pilot reports boarding and finishing. The job goes to the first pilot in line who is free, licensed for
the ship and rested, and nobody can override that.

This page says how to use the service, and its last section says what's proved and what's only tested.
NOTES.md has the rules that must always hold, the choices that SPEC.md left open, and the limits.

## Trying it

Build the service and start it, from the top of this project. It keeps its data in a new folder named `data`.

    stet build
    ADMIN_NAME=admin ADMIN_PASSWORD='a long password' tmp/main

Run the rest in bash, in a second terminal. It needs curl and Python 3, and begins with four helpers:

    call() { curl -s -X "$2" "127.0.0.1:8080$3" -H "Authorization: Bearer $1" ${4:+--json "$4"}; echo; }
    field() { python3 -c "import json, sys; print(json.load(sys.stdin)['$1'])"; }
    enter() { curl -s "127.0.0.1:8080/$1" -d "name=$2&password=a+long+password" | field token; }
    appoint() { call "$admin" PUT "/people/$(call "$1" GET /me | field id)/role" "$2"; }

Anyone can make an account, but it can do nothing until an admin gives it a role. Here Ann becomes an agent, Dee a
dispatcher and Pia a pilot:

    admin=$(enter login admin) ann=$(enter join ann) dee=$(enter join dee) pia=$(enter join pia)
    appoint "$ann" '{"role": "agent"}'
    appoint "$dee" '{"role": "dispatcher"}'
    appoint "$pia" '{"role": "pilot", "license": "second"}'

Ann requests a movement, Dee has it assigned, and Pia works it. Each step prints the job, whose `status` goes from
`assigned` to `underway` to `finished`:

    movement='{"ship": {"name": "Tern", "length_m": 180, "draft_m": 9.5, "gross_tonnage": 24000},
      "from": "sea", "to": "berth 4", "starts_at": "2027-03-01T10:00:00Z", "expected_minutes": 90}'
    job=$(call "$ann" POST /jobs "$movement" | field id)
    call "$dee" POST "/jobs/$job/assign"
    call "$pia" POST "/jobs/$job/board"
    call "$pia" POST "/jobs/$job/finish"

Pia now has to rest, so a second job can't be assigned:

    job=$(call "$ann" POST /jobs "$movement" | field id)
    call "$dee" POST "/jobs/$job/assign"

That job stays open, and Dee gets 409 with the reason:

    {"error": "nobody_qualifies", "message": "no pilot is free, licensed for this ship and rested",
     "pilots": [{"id": "…", "name": "pia", "reasons": ["needs_rest"], "rested_at": "…"}]}

## Settings

| Setting | Default | What it is |
|-|-|-|
| `ADMIN_NAME`, `ADMIN_PASSWORD` | | An admin to add, the first time that this name is given |
| `PORT_RULES` | `port-rules.json` | The port's rest rules and license classes, read at startup |
| `DATA` | `data` | The folder for its data |
| `STET_MEMORY` | the machine's | The most memory to use, such as `2G`. NOTES.md says what a full store stops |
| `HOST`, `PORT` | `127.0.0.1`, `8080` | Where it listens |

**The numbers in port-rules.json are only an example,** so put your port's in their place.
`minutes_after_job` is the least rest after each job. Each of `work_limits` is the most work in any
period of that length, up to 31 days. A license class has no limit on a measure that it leaves out.

`rest` may also have `least_job_minutes`, from 1 to 44,640 and no more than any `max_work_minutes`. It's 1 if
it's left out. Wherever rest is judged, a job counts as at least that long, whatever its `expected_minutes`.
**Longer estimates are taken on trust,** so a job that outlasts both can take its pilot over a work limit.

The file may have a top-level `notice_minutes`, the time from a pilot's call to boarding, from 0 to 1,440.
It's 0 if it's left out, and only the forecast uses it.

## Routes

| Route | Who | What it does |
|-|-|-|
| `POST /join`, `POST /login` | anyone | Takes `name` and `password`, and returns a bearer `token` |
| `GET /me`, `POST /logout` | signed in | Shows the caller's id and role, or ends their token |
| `PUT /me/password` | signed in | Takes `old_password` and `password` |
| `GET /people` | admin | Lists the accounts |
| `PUT /people/:id/role` | admin | Sets `role` to `admin`, `dispatcher`, `agent`, `unassigned`, or `pilot` with a `license` |
| `GET /rules` | any role | Shows the port's rules |
| `GET /pilots` | admin, dispatcher, pilot | Shows the line in order, and who is busy, resting or on leave |
| `PUT /pilots/:id/leave` | dispatcher | Sets `on_leave` |
| `POST /jobs` | agent | Requests a movement, whose `starts_at` is in the years 2000 to 2099 in UTC |
| `GET /jobs`, `GET /jobs/:id` | any role | The history, newest first. Agents and pilots see only their own |
| `POST /jobs/:id/assign` | dispatcher | Gives an open job to the next pilot who qualifies |
| `POST /jobs/:id/board` | its pilot | Reports boarding, now or at an earlier time `at` |
| `POST /jobs/:id/finish` | its pilot | Reports finishing, which can't be backdated |
| `POST /jobs/:id/cancel` | its agent, dispatcher | Cancels a job that isn't over |
| `POST /jobs/:id/amend` | its agent, dispatcher | Changes the `starts_at` or `draft_m` of a job that's open or assigned |
| `GET /forecast` | any role | Says who would be called when, over the next `hours` |
| `GET /healthz` | anyone | Says that the service is up |

`GET /jobs` filters by `status` (`open`, `assigned`, `underway`, `finished` or `canceled`) and by
`person`, the id of the job's agent or pilot. It and `GET /people` return `items`, up to a `limit` of 200,
and a `next` to pass as `from`. To retry a write safely, send an `Idempotency-Key` header.

## A job's steps

1. **An agent requests a movement,** with the fields that the example shows, and the job is `open`. A request gets
   409 if the agent is over a quota, and 507 if the store is full.
2. **A dispatcher has it assigned,** and can't name the pilot. The job is then `assigned`, and its pilot goes to the
   back of the line. If nobody qualifies, the reply lists every pilot in line with their `reasons`, which may be
   `on_leave`, `busy`, `not_licensed` and `needs_rest`.
3. **The pilot reports boarding,** and the job is `underway`. Their license and their rest are checked again.
4. **The pilot reports finishing,** and the job is `finished`. Their rest starts then, and a time in the body is ignored.

Its agent or a dispatcher may cancel a job that isn't over. Before boarding, that gives the pilot their turn back.
After boarding, the turn stays spent, and the pilot is busy until they report finishing.

### Reporting boarding late

A pilot who couldn't report at once sends `{"at": "2027-03-01T09:30:00Z"}` to `/board`. Their work counts from
then, and the job shows the time of the report as `boarding_reported_at`. If the job was canceled meanwhile, it
stays canceled, but the pilot is busy until they report finishing, and goes to the back of the line.

No body, `{}` and an `at` of null all mean now. A report gets 400 for any other field, any query parameter, a body
that isn't JSON or an unreadable time, and otherwise the first of these that applies:

| Refusal | When |
|-|-|
| 409 `not_assigned` | A boarding is already recorded |
| 409 `other_job` | The job is canceled, and the pilot holds another, or has boarded one since this was assigned |
| 422 `bad_time` | `at` is before `assigned_at`, after any `canceled_at`, or in the future |
| 409 `not_licensed` | The pilot's present license doesn't cover the ship |
| 409 `needs_rest` | The pilot wasn't rested as of `at` |

### Amending a job

Send `starts_at`, `draft_m` or both to `/amend`, with the same limits as in a request. One that's left out or null
stays as it was. The job keeps its id, any pilot, and its place in the order requested. From then on it also shows
`amendments`, oldest first, each with both values as they were just before it:

    "amendments": [{"by": {"id": "…", "name": "ann"}, "at": "2027-03-01T09:10:00.000Z",
                    "old_starts_at": "2027-03-01T10:00:00.000Z", "old_draft_m": 9.50}]

Sending the values that the job already has adds no entry. A body with neither value, a bad one or any other field
gets 400, and otherwise the first of these that applies:

| Refusal | When |
|-|-|
| 409 `too_late` | The job is underway, finished or canceled |
| 409 `too_many_amendments` | It has 50 entries, and this would add another |
| 409 `not_licensed` | It's assigned, the draft would be deeper, and its pilot's license wouldn't cover the ship |
| 507 | The store is full, even if the job already has these values |

**A ship that's too deep for its pilot needs another,** so cancel that job and request it again.

### Pilots who were on leave

A job keeps the pilots who were ahead of its pilot when it was assigned, and would have qualified but for their
leave. They're in the line's order then, and stay on the job whatever happens later:

    "passed_on_leave": [{"id": "…", "name": "pia"}]

Only dispatchers and admins are shown this, wherever they get the job itself, so not in a forecast. It's left out when
it's empty, and on jobs that were assigned by a build that didn't keep it.

## The forecast

`GET /forecast?hours=24` plays the board forward from now (`as_of`) to `until`, ends included. `hours` is a
whole number from 1 to 72, and 24 if it's left out. **A forecast is no booking.** It changes nothing and reserves
nobody, a dispatcher still has to assign each job, and the next request or a late ship can change it. It assumes:

- An open job falls due `notice_minutes` before its `starts_at`, or now if that's past. It's called at the first
  moment from then that someone qualifies, by the real rules, counting the work that's forecast so far.
- A job that's waiting doesn't hold up others. At one moment, finishing comes first, and then jobs are tried by
  `starts_at`, with ties in the order requested.
- An assigned pilot boards at the latest of `starts_at`, `notice_minutes` after the assignment, and now. One who
  would be refused boarding then stays busy throughout.
- A pilot aboard, even on a canceled job, finishes `expected_minutes` or `least_job_minutes` after boarding,
  whichever is more, or now if that's past.
- Leave, licenses and roles stay as they are, and nothing is requested, amended or canceled.

Dispatchers and admins get every open job that's due by `until`, in the order that jobs are tried. Here the notice
is an hour, and the Tern has to wait an hour for Pia to be rested:

    {"as_of": "2027-03-02T14:00:00.000Z", "until": "2027-03-03T14:00:00.000Z", "jobs": [
      {"id": "…", "ship": {"name": "Tern", "length_m": 180.00, "draft_m": 9.50, "gross_tonnage": 24000},
       "starts_at": "2027-03-02T15:00:00.000Z", "due_at": "2027-03-02T14:00:00.000Z",
       "pilot": {"id": "…", "name": "pia"}, "call_at": "2027-03-02T15:00:00.000Z",
       "boards_at": "2027-03-02T16:00:00.000Z", "finishes_at": "2027-03-02T17:00:00.000Z", "late_minutes": 60,
       "pilots": [{"id": "…", "name": "pia", "reasons": ["needs_rest"], "rested_at": "2027-03-02T15:00:00.000Z"},
                  {"id": "…", "name": "jo", "reasons": ["busy"]}]}]}

A job has the fields from `pilot` to `late_minutes` only if it's called by `until`. It has `pilots` only if it isn't
called at its `due_at`, and they're as the refusal of its assignment would list them then.

`blocked` has every `assigned` job whose pilot would be refused boarding at the time that's assumed, even if that's
after `until`. They're ordered by `starts_at`, with ties in the order requested, and the field is left out if the
caller's list is empty. `reason` is the first that applies of `not_a_pilot`, `not_licensed` and `needs_rest`:

    "blocked": [{"id": "…", "ship": {"name": "Skua", …}, "starts_at": "2027-03-02T18:00:00.000Z",
                 "pilot": {"id": "…", "name": "jo"}, "reason": "not_licensed"}]

In both lists, an agent gets only their own jobs, without `pilot`, `pilots` or `reason`. A pilot gets only `as_of`,
`until` and `next_call_at`, which is left out if they have no call. The times that they see may depend on other
people's jobs.

## Stopping a stolen token

Setting someone's role to `unassigned`, even if it already is, ends every token that they have. Those get 401 for
good, even on a repeated request, and the person may sign in again. No other change of role or license ends a token.
**This doesn't stop a thief who knows the password,** who can sign in again too.

## What's proved, and what's only tested

`stet prove --thorough` checks the proofs, and `stet test --thorough --scripts` runs the tests. In short:

- **The rotation is proved for every route.** A job goes only to the first pilot in line who is free, licensed and
  rested. Nobody has two jobs, a turn comes back only on a cancellation before boarding, no record is lost, and only
  the right role takes each step.
- **Rest, refusals and who sees a job are proved** of the functions that the routes call.
- **That each route passes on what it was sent is only tested,** as are lists, tokens, a full store, races and crashes.
- **That a forecast matches what would really happen is only tested.**
- **No proof covers what people don't report,** or report falsely.

The rest of this section gives the exact scope.

### Proved for every route

These are the rules in src/safeguards.stet, which also checks them on each change as it runs.

- A job goes only to the first pilot in line who is free, licensed, rested and not on leave, and they go to the back.
  It records just the pilots ahead who would have qualified but for their leave.
- A boarding is recorded only if the pilot is licensed now, and was rested when they boarded. An assigned ship's draft
  is made deeper only if its pilot's license then covers the ship.
- A job's record is only added to, except that an amendment changes its start and draft while it's open or assigned.
  That adds an entry with the caller, the time and both old values.
- A job's steps come in order, and each is recorded with the server's time. A late report also gives a time at which
  the pilot had the job, and finishing is never recorded as earlier than the report of boarding.
- Each step, amendment, change of leave, license and role is made by someone whom the table of routes allows, apart
  from the admin who comes from the settings. No caller changes the port's rules, and no pilot is forgotten.
- Nobody has two jobs. Finishing logs the time aboard as work, and nothing else changes a pilot's log.
- A cancellation before boarding gives back the turn that was spent. Nothing else moves a turn, apart from taking a
  job or reporting a canceled one late, and both send the pilot to the back.

The last two assume that the data is consistent, as src/consistency.stet defines it. It's proved that a new store
starts that way and every route keeps it so, but nothing checks data from elsewhere.

### Proved of the functions that the routes call

- **Rest.** A pilot counts as rested only if `minutes_after_job` has passed since every job that they've finished, and
  their logged work and the new job fit within every work limit. No estimate makes a pilot count as rested who wouldn't
  be for a job of the least length. A late report never makes anyone rested sooner than one without `at`, or none,
  would. `rested_at` is the first moment that a pilot is rested for the refused job, and the line's `resting_until` is
  the same for a job of the least length. Both count only finished work.
- **Steps.** Given the right role and room to save, an open job is assigned unless nobody qualifies, and its pilot can
  board unless they're no longer licensed or rested. A pilot who is aboard can finish, a job that isn't over can be
  canceled, and a late report is refused exactly when its table above says so. A refused step changes nothing. When
  nobody qualifies, the reply lists each pilot in line with exactly the reasons that apply.
- **Amendments.** An amendment sets the values that it's given, and changes nothing else but that job's list of
  amendments. Apart from a full store, it's refused exactly when its table above says so, and then changes nothing.
  A pilot who could report boarding just before it still can just after.
- **Access.** Each role is allowed just the actions in the table of routes. A job is shown only to its agent, its
  pilot, a dispatcher or an admin, and someone else's gets the same refusal as one that doesn't exist. Its reply has
  the ship, places, ids, times and amendments that were recorded, and has `passed_on_leave` just when that isn't empty
  and the caller is a dispatcher or an admin.
- **Roles.** When someone's role changes, the store is told not to replay their earlier replies. It's told to end their
  tokens just when their role is set to `unassigned`.
- **The forecast.** On its own copy of the board, it calls the first pilot in line who qualifies, and never moves past
  a moment when someone qualifies for a job that's due. An agent gets only their own jobs, with no pilot or reason, and
  a pilot only the time of their own earliest call. The compiler checks that a forecast saves nothing.

### Where the proofs stop

- They take the store, sign-in, the clock, a ship's size and a job's estimate on trust.
- To them a pilot is an account, and work is what that account has reported. So they don't cover unreported time,
  time whose report was refused, an `at` that isn't true or a second account.
- They don't rule out a panic, but a request that panics saves nothing.
- Those about replies end at the record that's turned into JSON. A new route is outside those about access and roles
  unless it uses the functions that AGENTS.md names.
- An agent's quotas of 1,000 open jobs and 2,000 requests a day are only checked at run time. So is the fact that a
  forecast's entry matches the job that it assigns.

### Only tested

- Each route asks for the right action as the real caller, passes on the right job and time, and saves what was sent.
  One test compares the whole server with a plain model.
- A bad body gets 400, a refusal has the right code, and no field or parameter of an accepted report of boarding is
  ignored. It's proved that each new `starts_at` passes a check, but only tested that this allows just 2000 to 2099.
- A list has just the jobs that fit its filters, in order. Names in replies are right, and `passed_on_leave` is in the
  line's order, with nobody twice.
- An ended token gets 401 for good, others go on working, and a retry after a change of role shows nothing. No reply to
  another agent or pilot depends on whether an agent's open job exists, apart from the times in a forecast.
- A forecast has the right jobs, times and `blocked` list, and looking further ahead changes no call. It's compared
  with people who take the real steps.
- A forecast for 50 pilots and 1,000 jobs takes under two seconds. With a month's history, that was measured by hand:
  0.3 s with 6,000 past jobs, and 1.4 to 1.9 s with 62,000.
- A job's four steps work when requests first get 507, and data from earlier builds still opens.
- The port's file is read correctly, requests that race keep the rules, and the store recovers from crashes and disk
  faults.
