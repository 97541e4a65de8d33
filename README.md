# Pilot Rotation Board

An HTTP service that assigns harbor pilots to ship movements in turn. An agent requests a movement, a
dispatcher has the service assign it, and the pilot reports boarding and finishing. The job goes to the
first pilot in line who is free, licensed for the ship and rested, and nobody can override that.
NOTES.md has the rules, and the choices that SPEC.md left open.

## Running it

    stet build
    ADMIN_NAME=admin ADMIN_PASSWORD='a long password' tmp/main

| Setting | Default | What it is |
|-|-|-|
| `ADMIN_NAME`, `ADMIN_PASSWORD` | | An admin to add, the first time that this name is given |
| `PORT_RULES` | `port-rules.json` | The port's rest rules and license classes, read at startup |
| `DATA` | `data` | The folder for its data |
| `HOST`, `PORT` | `127.0.0.1`, `8080` | Where it listens |

**The numbers in port-rules.json are only an example,** so put your port's in their place.
`minutes_after_job` is the least rest after each job. Each of `work_limits` is the most work in any
period of that length, up to 31 days. A license class has no limit on a measure that it leaves out.

## Trying it

    call() { curl -s -X "$2" "127.0.0.1:8080$3" -H "Authorization: Bearer $1" ${4:+--json "$4"}; echo; }
    field() { python3 -c "import json, sys; print(json.load(sys.stdin)['$1'])"; }
    enter() { curl -s "127.0.0.1:8080/$1" -d "name=$2&password=a+long+password" | field token; }
    appoint() { call "$admin" PUT "/people/$(call "$1" GET /me | field id)/role" "$2"; }

    admin=$(enter login admin) ann=$(enter join ann) dee=$(enter join dee) pia=$(enter join pia)
    appoint "$ann" '{"role": "agent"}'
    appoint "$dee" '{"role": "dispatcher"}'
    appoint "$pia" '{"role": "pilot", "license": "second"}'

    movement='{"ship": {"name": "Tern", "length_m": 180, "draft_m": 9.5, "gross_tonnage": 24000},
      "from": "sea", "to": "berth 4", "starts_at": "2027-03-01T10:00:00Z", "expected_minutes": 90}'
    job=$(call "$ann" POST /jobs "$movement" | field id)
    call "$dee" POST "/jobs/$job/assign"
    call "$pia" POST "/jobs/$job/board"
    call "$pia" POST "/jobs/$job/finish"

    job=$(call "$ann" POST /jobs "$movement" | field id)
    call "$dee" POST "/jobs/$job/assign"

Pia now has to rest, so that last call gets 409, and the job stays open:

    {"error": "nobody_qualifies", "message": "no pilot is free, licensed for this ship and rested",
     "pilots": [{"id": "…", "name": "pia", "reasons": ["needs_rest"], "rested_at": "…"}]}

The other reasons are `busy`, `not_licensed` and `on_leave`.

## Routes

| Route | Who | What it does |
|-|-|-|
| `POST /join`, `POST /login` | anyone | Takes `name` and `password`, and returns a bearer `token` |
| `GET /me`, `POST /logout` | signed in | Shows the caller's id and role, or ends their token |
| `PUT /me/password` | signed in | Takes `old_password` and `password` |
| `GET /people` | admin | Lists the accounts |
| `PUT /people/:id/role` | admin | Sets `role` to `admin`, `dispatcher`, `agent`, `unassigned`, or `pilot` with a `license` |
| `GET /rules` | any role | Shows the port's rules |
| `GET /pilots` | admin, dispatcher, pilot | Shows the line in order, and who is busy, resting or on leave |
| `PUT /pilots/:id/leave` | dispatcher | Sets `on_leave` |
| `POST /jobs` | agent | Requests a movement |
| `GET /jobs`, `GET /jobs/:id` | any role | The history, newest first. Agents and pilots see only their own |
| `POST /jobs/:id/assign` | dispatcher | Gives an open job to the next pilot who qualifies |
| `POST /jobs/:id/board`, `/finish` | its pilot | Reports boarding or finishing |
| `POST /jobs/:id/cancel` | its agent, dispatcher | Cancels a job that isn't over |
| `GET /healthz` | anyone | Says that the service is up |

`GET /jobs` filters by `status` (`open`, `assigned`, `underway`, `finished` or `canceled`) and by
`person`, the id of an agent or a pilot. It and `GET /people` return `items`, up to a `limit` of 200,
and a `next` to pass as `from`. To retry a write safely, send an `Idempotency-Key` header.

## What's proved, and what isn't

**Proved,** of the functions that assign, board, finish and cancel, taking the store on trust:
- A job goes to a pilot who is free, licensed, rested and not on leave, and nobody ahead of them is all
  four. They go to the back, and no other pilot changes. An open job is refused only if nobody qualifies.
- A pilot boards only if they're licensed and rested at that moment.
- "Rested" means that, by the work that's logged, the least rest has passed, and no period that includes
  the job goes over a work limit, provided that the job takes no longer than expected.
- Finishing logs all the time since boarding as work, and leaves the turn spent.
- A cancellation before boarding gives back the turn that was spent, and one after it changes no pilot.
- A step that's refused changes nothing.

**Checked on every change as it runs** (src/safeguards.stet and a unique index), whichever route makes it:
the choice of pilot and the check at boarding again, that nobody has two jobs or shares a turn, that nothing
else moves a turn or erases work, that a job's record is only added to, and that only admins give roles
and licenses.

**Only tested:** who may call each route and see each job, that the routes pass the right job and time
to those functions, the reasons and times in a refusal, reading the port's file, lists, requests that
race, and recovery from crashes and disk faults. One test compares the whole server with a plain model.
