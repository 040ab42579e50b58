# Notes

## Open questions about the spec
None.

## Rules that must always hold
1. Within a season, a larger value is never corrected to less than a smaller one.
2. A value above its season's training maximum, or below the minimum, gets exactly that end's offset.
3. The order of the samples never changes a result, even where quantiles are tied.
4. Nobody is shown a run, or a count that includes one, from a project that they aren't in.
5. An upload key reaches only its own project.
6. A run that has observations always gets corrected, unless a future value falls in a season that
   lacks training values or observations. Then it's `uncovered` until new ones or new seasons cover it.
7. A bulk upload is saved whole or not at all.
8. An upload saves nothing once its sender's role, key or session has ended, even if it had already begun.
9. In a download, each date stays with its own raw and corrected value.
10. Within the limits that README.md gives, nothing that waits for one project delays another project's
    reads, writes or corrections, whoever sent it. A stranger can't delay a member's write.
11. A project that's within the limits can be deleted, and can have its observations or seasons changed.
12. If a season has over 100 training values, all different at nine places, and there are just as many
    observations, correcting those training values gives back exactly the observations, rank for rank.
13. Nobody is shown a correction or a mapping that today's rule wouldn't give, even just after an upgrade.
14. Each value gets exactly the correction that a run with only its season's training values and
    observations would give it. No other season's samples ever change it.
15. Once a change of seasons or observations has been answered, nobody is shown a download, mapping,
    report or `uncovered` status that comes from the earlier ones.
16. Each month is in exactly one of a variable's seasons, and no season is empty.
17. A copy of a run gives exactly the answers that pushing the original's upload to its project would.
18. Copying never changes the original. Afterwards, nothing done to either run, or to its project,
    changes the other.
19. A write that gets 503 `project_busy` has changed nothing, then or later, so it's safe to send again.

## Other rules
- A tie gets the middle quantile, or the lower of the two in the middle. So if a model has more than
  twice as many dry days as were observed, its dry days all get a little rain.
- A tied end's offset is minimum to minimum, or maximum to maximum.
- Nothing is clipped, so an offset can take rainfall below zero. Values keep nine decimal places.
- A run's period is the years of its future values. Its training values are only used to fit, and
  in the monthly report.
- `uncovered_months` has only the months that have future values, and not the rest of their seasons.
  It's empty while the run is `pending` again.
- The report's corrected means are those of the values as they're corrected, at nine places.
- Choosing seasons leaves a variable's `uploaded_at` as it was.
- A membership needs no acceptance, anyone may join, and storage has no quota.
- A project's name and training years can't be changed, and its last owner can't leave or step down.
- Observations and a run's training values have to be dated in the training years, and its future
  values in its period. The two training series needn't have the same dates or length.
- Dates may come in any order and may repeat, and a download keeps the order of the upload.
  February may have 30 days, as it does in a model's 360-day calendar.
- A value has to be within a billion of zero. A null is refused, and so is a fill value of 1e20.
- The refusals of -9999 and of a tiny series judge the 64-bit floats that were sent, before they're
  rounded to nine places. So -9999.0000000001 is accepted, and 1e-400 counts as zero.
- Series that were saved before those two refusals still open, and are still corrected.
- A variable is named by up to 100 letters, digits, underscores and hyphens, and its case matters.
  A model, a scenario and a realization each have up to 100 bytes.
- Pushing a run whose model, scenario, variable, realization and period are already registered gets
  409. To replace it, delete it first.
- A run can only be copied by someone who's in its project, in any role (rule 4). Anyone else gets
  the same 404 as for an id that names no run. So does a copy whose original is deleted, or whose
  sender is removed from its project, while it waits for its turn.
- A copy that's repeated under its idempotency key gets its first reply, even if the original has gone.
- A copy is an upload to the project that it's sent to. It never waits for the original's project.
- A key stops working when its creator leaves the project, and is refused while they're a viewer.
- If its sender's role changes while an upload is waiting to be saved, it gets 404.
- A project's writes take turns. One that can't begin within 25 to 30 seconds gets 503 `project_busy`,
  whichever copy has the project held. One that has begun has 30 seconds more at least, or 30 minutes
  if it's a long change. All observations, seasons and deletions of a project count as long changes.
- A logout waits for its sender's writes, from any of their sessions, and is refused in the same way.
  While it waits for a short one, their new writes may pause for a quarter of a second at a time.
- A write that has the idempotency key of one of its sender's long changes waits for that change too.
- A held project's runs aren't corrected until it's free, whatever their variable.
- A write gets that 503 at once if its project's queue is full, so that other projects have room. In
  each copy, a project's uploads may hold an eighth of the memory limit in bodies. They, and its other
  changes, may each hold a quarter of the slots for long requests, which is 768 with 1 GB of memory.
  An upload that there's no room for isn't parsed, so it gets the 503 even if it's malformed.
- Batches of over 64 KiB are parsed and saved an eighth of the memory limit at a time, and the rest wait.
- An upload has at most 32 MiB and 1,000 runs, and a series has 1 to 200,000 values.
- A project has at most 10,000 runs and 1,000 observed variables. Someone who is in 100 projects
  that they created can't create another.
