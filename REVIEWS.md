# Reviews

## 2027-01-06, of a809d5c
**No bug was found.** These were tried on the built server:
- 11,000 random steps against a separate model, with changes of leave, license, role and the port's rules, and 54
  kills. The line, the refusals, paged lists and 1,000 forecasts all agreed with it.
- Edge and malformed drafts, times, names, queries and port files; strangers and other people's jobs; repeats across
  a restart; and racing assignments and cancellations.
- A second server on the same data, a journal that's cut short, an admin's name that's taken, and a full store.
- 50 forecasts at once, and up to 20,000 waiting jobs. Called directly, a forecast of 1,000 jobs took under 0.4 s
  with 14,500 past jobs in the pilots' logs.

### Gaps for the owner to decide
Each was seen, on a simulated clock where it takes hours. Those that could matter most come first.
1. **A misnamed `at` loses a whole job's work.** At 19:00, Pia sends `{"boarded_at": …}` for 09:00, which is the name
   that replies use. She gets 200 with a boarding at 19:00, and can't correct it. She finishes, and at 21:01 gets
   another ten-hour job, under a limit of twelve hours a day.
2. **A pilot can board a ship that's known to be too deep.** Amending an assigned job from 6 m to 9 m gets 409, as its
   pilot's limit is 7.5 m. The pilot then boards, and the job shows 6 m with no sign of the attempt.
3. **The forecast doesn't warn of a ship whose pilot can't board.** Pia holds a 9 m job, and her license is lowered.
   The forecast lists no job, and the line shows her only as on that job.
4. **A job that slips keeps its pilot idle.** Ann moves Pia's job a week later, and a ship that's due now is refused,
   with Pia `busy`.
5. **A draft is taken on trust.** In case 3, Ann lowers the draft to 7.25 m, and Pia's boarding is then accepted.
6. **The quotas don't bound an agent's retries.** Sending a job with 50 amendments the draft that it already has, with
   a new `Idempotency-Key` each time, took 900 MB of memory and 870 MB of disk in 74 s. It got 429 after 100,000.
   Others' writes still worked, even with the server limited to 512 MB. NOTES.md doesn't mention this.
7. **Agents can stop everyone's forecast.** With 50 pilots, about 13,000 waiting jobs fit, and 16,000 got 507.

The owner has already settled these as built, and they can still hurt:
- Eight unreported hours aboard were lost when the job was canceled and its pilot was given another. A late report
  is also refused once the pilot's license has been lowered.
- After ten hours' work, Pia was refused an eight-hour job, but got it when it was requested as five minutes.
  `least_job_minutes` can stop that, but the example port-rules.json doesn't set it.
- A resting pilot's second account gets a job at once. A job that's finished while the clock is a year fast keeps its
  pilot resting for that year. Nobody can finish a job while its pilot has no role.
- The history is never removed. With 128 MB, requests got 507 after 42,000 jobs with the longest names, though
  existing jobs could still be assigned, boarded, finished and canceled.

## 2027-01-06, of b5114c4
**No bug was found.** This review looked where the one above didn't, on the built server:
- Data from the first finished build and from the last without amendments, with jobs at every step. The lists, the
  line and a repeated request were the same after upgrading, and the older builds then refused the newer data.
- 75,000 writes by six agents at once, retried by `Idempotency-Key` through 25 restarts. None was lost or done twice.
- Two admins ending each other's roles at once, a demoted first admin, guessed passwords, reused keys, and whether
  a list's pages and filters show anything of a former role's jobs.
- Late reports sent with other content types and encodings, and very long ids and queries.
- Data files that are missing, emptied, damaged, linked or replaced while in use, and restarts of a full store.
- A forecast of 1,000 jobs for 500 pilots with no history, which took 1.5 s.

### Gaps for the owner to decide
Each was seen, on a simulated clock where it takes hours. Those that could matter most come first.
1. **A dispatcher can choose the pilot.** Dee puts Pia on leave, assigns the job to Jo, and ends the leave. Pia keeps
   her place, but neither the job nor the line says why she was passed over. Only the server's log shows the calls.
2. **A full store stops more than NOTES.md says.** With `STET_MEMORY=256M`, it filled at 91,600 jobs with the longest
   names. Assigning, boarding, finishing and canceling then got 507 if they had an `Idempotency-Key`, which README.md
   advises, and forecasts got 503. Those steps worked without a key, except after one restart with 64 MB, when
   assigning and canceling got 507 too.
3. **A stolen token works again once its role is given back.** The admin ends Pia's role while she's aboard, and then
   appoints her again so that she can finish. The thief's old token can finish her job, which starts her rest early.
   An admin has no way to end someone's tokens.
4. **A stranger can take a name that looks like a pilot's.** `pіa`, with a Cyrillic `і`, can join beside `pia`. The
   admin who gives roles is shown only ids, names and roles.
5. **`/healthz` says `ok` while nothing can be saved.** With the data folder swapped for a copy, writes got 503 but
   it still got 200. If the old folder was moved aside just after a write, the next 0.1 s or so of writes succeeded
   too. An assignment, a boarding and a finish were then missing on restarting from the copy. The log does warn.
6. **Slipping times can use up the amendments that a draft needs.** After Ann moves a job 50 times, a dispatcher's
   change from 6 m to 9 m gets 409. Unless it's canceled, the job still goes to Jo, whose limit is 7.5 m.
7. **One mistyped year spoils other people's forecasts.** Ann requests a ten-hour job for 2026 in place of 2027, so
   it's due now. With one pilot, Bo's ship goes from on time to 21 hours late, and he can't see why.
8. **A renamed license class gives no warning.** With `first` changed to `First` in the port's file, the server starts
   and the line shows Pia as free, but assigning a job passes her over as `not_licensed`.
9. **`/board?at=…` gets 200 as a boarding now.** That's another way into the first gap of the review above.

The owner has already settled these as built, and they can still hurt:
- Waiting isn't work. Pia was called at 01:00 for a twelve-hour job, and could still board it at 21:00.
- `/finish` ignores an `at`, and gets 200. An hour's job that was reported at 22:00, with an `at` of 10:00, counted
  as 13 hours.
- Setting the clock back three hours made ten hours aboard count as seven. Two hours later Pia got a five-hour job,
  under a limit of twelve hours a day.
