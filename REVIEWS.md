# Reviews

## 2027-01-06, of a809d5c
**No bug was found.** These were tried on the built server:
- 11,000 random steps against a separate model, with changes of leave, license, role and the port's rules, and 54
  kills. The line, the refusals, paged lists and 1,000 forecasts all agreed with it.
- Edge and malformed drafts, times, names, queries and port files; strangers and other people's jobs; repeats across
  a restart; and racing assignments and cancellations.
- A second server on the same data, a journal that's cut short, an admin's name that's taken, and a full store.
- 50 forecasts at once, and up to 20,000 waiting jobs. Called directly, a forecast of 1,000 jobs took under 0.4 s
  with 14,500 past jobs in the pilots' logs.

### Gaps for the owner to decide
Each was seen, on a simulated clock where it takes hours. Those that could matter most come first.
1. **A misnamed `at` loses a whole job's work.** At 19:00, Pia sends `{"boarded_at": …}` for 09:00, which is the name
   that replies use. She gets 200 with a boarding at 19:00, and can't correct it. She finishes, and at 21:01 gets
   another ten-hour job, under a limit of twelve hours a day.
2. **A pilot can board a ship that's known to be too deep.** Amending an assigned job from 6 m to 9 m gets 409, as its
   pilot's limit is 7.5 m. The pilot then boards, and the job shows 6 m with no sign of the attempt.
3. **The forecast doesn't warn of a ship whose pilot can't board.** Pia holds a 9 m job, and her license is lowered.
   The forecast lists no job, and the line shows her only as on that job.
4. **A job that slips keeps its pilot idle.** Ann moves Pia's job a week later, and a ship that's due now is refused,
   with Pia `busy`.
5. **A draft is taken on trust.** In case 3, Ann lowers the draft to 7.25 m, and Pia's boarding is then accepted.
6. **The quotas don't bound an agent's retries.** Sending a job with 50 amendments the draft that it already has, with
   a new `Idempotency-Key` each time, took 900 MB of memory and 870 MB of disk in 74 s. It got 429 after 100,000.
   Others' writes still worked, even with the server limited to 512 MB. NOTES.md doesn't mention this.
7. **Agents can stop everyone's forecast.** With 50 pilots, about 13,000 waiting jobs fit, and 16,000 got 507.

The owner has already settled these as built, and they can still hurt:
- Eight unreported hours aboard were lost when the job was canceled and its pilot was given another. A late report
  is also refused once the pilot's license has been lowered.
- After ten hours' work, Pia was refused an eight-hour job, but got it when it was requested as five minutes.
  `least_job_minutes` can stop that, but the example port-rules.json doesn't set it.
- A resting pilot's second account gets a job at once. A job that's finished while the clock is a year fast keeps its
  pilot resting for that year. Nobody can finish a job while its pilot has no role.
- The history is never removed. With 128 MB, requests got 507 after 42,000 jobs with the longest names, though
  existing jobs could still be assigned, boarded, finished and canceled.
