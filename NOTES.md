# Notes

## Open questions about the spec
None.

## Rules that must always hold

Corrections:
1. Each month is in exactly one of a variable's seasons, and no season is empty. Each value gets
   exactly the correction that a run with only its season's training values and observations would
   give it.
2. Within a season, a larger value is never corrected to less than a smaller one.
3. A value above its season's training maximum, or below the minimum, gets exactly that end's offset.
4. The order of the samples never changes a result, even where quantiles are tied.
5. If a season has over 100 training values, all different at nine places, and there are just as many
   observations, correcting those training values gives back exactly the observations, rank for rank.
6. A run that has observations always gets corrected, unless a future value falls in a season that
   lacks training values or observations. Then it's `uncovered` until new ones or new seasons cover it.
7. Nobody is shown a download, mapping, report or `uncovered` status that today's rule wouldn't give
   for the latest observations and seasons, even just after an upgrade or the reply to a change.
8. In a download, each date stays with its own raw and corrected value.

Access:

9. Nobody is shown a run, or a count that includes one, from a project that they aren't in. An upload
   key reaches only its own project.
10. An upload saves nothing once its sender's role, key or session has ended, even if it had already begun.

Writes:

11. A bulk upload is saved whole or not at all.
12. A copy of a run gives exactly the answers that pushing the original's upload to its project would.
    Copying never changes the original, and nothing that's later done to either run, or to its
    project, changes the other.
13. A project that's within the limits can be deleted, and can have its observations or seasons changed.
14. Within the limits that README.md gives, nothing that waits for one project delays another project's
    reads, writes or corrections, whoever sent it. A stranger can't delay a member's write.
15. A write that gets 503 `project_busy` has changed nothing, then or later, so it's safe to send again.

## Other rules

Projects:
- A project's name and training years can't be changed, and its last owner can't leave or step down.
- A project's name and a key's label each have 1 to 200 characters.
- A project has at most 10,000 runs and 1,000 observed variables. Someone who is in 100 projects
  that they created can't create another.
- A key stops working when its creator leaves the project, and is refused while they're a viewer.

Uploads:
- An upload has at most 32 MiB and 1,000 runs, and a series has 1 to 200,000 values.
- Observations and a run's training values have to be dated in the training years, and its future
  values in its period. The two training series needn't have the same dates or length.
- A date is written like `0850-01-31`, with a year from 0000 to 9999. February may have 30 days, as it
  does in a model's 360-day calendar. Dates may come in any order, and may repeat.
- A value has to be within a billion of zero, so a null or a fill value of 1e20 is refused.
- The refusals of -9999 and of a tiny series judge the 64-bit floats that were sent, before they're
  rounded to nine places. So -9999.0000000001 is accepted, and 1e-400 counts as zero.
- A variable is named by 1 to 100 letters, digits, underscores and hyphens, and its case matters.
  A model, a scenario and a realization each have 1 to 100 bytes.
- A run is a duplicate if its project has one with the same model, scenario, variable, realization
  and period. To replace a run, delete it first.
- A copy that's repeated under its idempotency key gets its first reply, even if the original has gone.

What's shown:
- With no `sort`, runs are listed by model, scenario, variable, realization and first year. Those
  names are sorted as text, so `r10` comes before `r2`.
- A variable's `uploaded_at` moves with each upload, even of the same values, and not with its seasons.
- A run's `uncovered_months` is empty while it's `pending` again.

Waiting:
- Every upload of observations, choice of seasons and deletion of a project counts as a long change,
  however small the project. Any other write has at least 30 seconds once it has begun.
- A held project's reads are answered at once, as it was before the change. None of its runs is
  corrected until it's free, whatever their variable.
- A copy is an upload to the project that it's sent to, and never waits for the original's project.
- An upload gets 404 if its sender's role changes while it waits. So does a copy whose original is
  deleted meanwhile, or whose sender is removed from the original's project.
- A logout waits for its sender's writes, from any of their sessions. While it waits for a short one,
  their new writes may pause for a quarter of a second at a time.
- A write that has the idempotency key of one of its sender's long changes waits for that change too.
- A write gets 503 `project_busy` at once if its project's queue is full. For each GB of a server's
  memory limit, a project may have 768 uploads under way there, with 128 MiB in their bodies, and 768
  other changes. An upload whose body doesn't fit isn't parsed, so it gets the 503 even if it's malformed.
- Batches of over 64 KiB are parsed and saved 128 MiB at a time for each GB, and the rest wait.
