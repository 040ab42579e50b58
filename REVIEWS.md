# Reviews

## 2027-01-07, of 37ab0e9

Tried on the built server:
- Odd dates, numbers, labels, paths and filters, paging under each sort, reused idempotency keys,
  strangers, and keys on other routes and projects.
- 1,000 runs, half of them copies, with random seasons, ties and values up to a billion. Each one's
  uncovered months, or its download and report, matched a separate version in exact fractions.
- The largest series and batches, 40 downloads at once, and a project of 10,000 runs.
- Killing the server, or one of two, amid corrections, and cutting its database connections.
- Bursts of 3,500 new keys, new projects, logouts and strangers' writes, bodies that stall, and
  demoting an owner while they create keys.

No wrong value, lost data or leak between projects turned up. The bugs are all about waiting writes.
Below, a project is "held" as in test/crowds.py: `psql` locks its runs, and a change of its
observations or seasons waits for that, standing in for one that takes minutes.

### Bugs

1. **Pushes that wait for one project make another project's pushes fail with 500.**
   - Input: start with `STET_MEMORY=1G`, hold Alps, and send it four pushes, which wait. Each is 32 MB:
     75 runs of 10,800 training and 10,800 future values. Then push two such batches to Baltic at once.
   - Right answer: 201 for both, as they get once Alps is free. Rule 10 of NOTES.md says that writes
     which wait for one project never hold up another, and Alps's are within its queue's limit.
   - Seen: in all six tries, one of the two got 500, "the service is low on memory right now: it may
     have been done, so check before you try again". It saved nothing. On a server that had already
     taken many large pushes, three of six pushes that were sent to Baltic one at a time got it too.
   - With no project held, eight such pushes at once to eight projects gave four or five 500s, and
     with 2 GB twelve gave two. With no memory limit, on a machine of 24 GB, none failed.

2. **Writes that wait for seven busy projects stop the others, even their reads.**
   - Input: with the default settings, hold seven projects, and send each of them one more write. Then,
     as someone who's in none of them, read an eighth project's runs and push it a small one.
   - Right answer: 200 and 201 at once, by rule 10. That's what they get with six such projects, or
     with 13 that are held and have no write waiting.
   - Seen: when the waiting writes were pushes, the two requests took 27 s. When they were changes of
     seasons, the read got 504 after 30 s, and the push got 503 after 30 more. Fourteen held projects
     do the same with no write waiting.

3. **Some waiting writes aren't refused after 30 seconds, and are saved much later.** This is minor.
   - Input: hold a project by a change of seasons for 75 s, and meanwhile replace its observations.
     Or hold it by new observations, and change its seasons.
   - Right answer: NOTES.md says that a write which waits 25 to 30 seconds gets 503 and saves nothing.
   - Seen: no reply for 75 s, and then 204. In the same place, a push or a run's deletion gets its 503
     after 30 s, but without the code `project_busy` that README.md tells a script to retry on.

### For the owner to decide

README.md or NOTES.md gives or implies all but the last of these. Each was tried, and could hurt a user.

- **A marker of -999 is taken as real.** With the observations -999, 10 and 20 and the training values
  5, 10 and 20, a future 7 becomes -595.4, with no warning.
- **Rainfall can go below zero.** With the observations 0, 5 and 10 and the training values 1, 5 and
  10, a future 0 becomes -1.
- **A model that's too dry loses all of its dry days.** With the observations 0 to 9, and training
  values of eight zeros, 5 and 9, every future 0 becomes 3.42.
- **A trend can be stretched, even with one season.** With the observations 0, 10 and 20 and the
  training values 5, 10 and 15, the future 7, 12 and 17 warm by 3.3 on average, and not by 2.
- **Nobody can be removed during a long change,** which may last 30 minutes. The removal got 503 after
  30 s, and the member could still read the project.
- **Anyone who joins can put their project in your lists,** by adding you to it without asking.
- **One project's burst of 6,000 writes reaches others.** With 1 GB, 7 of another project's 240
  requests got 503. Rule 10 says "however many".
- **No copy that's sent with a key can succeed,** though the ticket lets whoever may push send one.
  It's the open question in NOTES.md.
- **There's a limit on keys that neither page gives.** After about 1,000 in one project, creating
  another got 409 `too_many_keys`.

## 2027-01-07, of ed48055

A second look at the same code, where the review above didn't go. Its bugs are still open. Tried on
the built server:
- Upgrades from the builds 5750e73 and 1331dc7, the second with runs pending. Each mapping, download
  and report matched a fresh push's. Also a dump and restore, and a stop amid a change.
- A project of 10,000 runs, each of 10,800 training and 10,800 future values. Correcting them all took
  3 minutes, changing the seasons 6 s, and deleting it 8 s.
- The largest runs with 256 MB of memory, 40 of their reports at once, and uploads that take 90 s.
- Idempotency keys across sessions, keys, roles and restarts, odd account names, 1,000 variables,
  owners who remove each other at once, and writes that race a project's deletion.
- What else a long change holds up: its sender's other requests, and other projects' corrections.

No wrong value, lost data or leak between projects turned up. Both bugs break rule 10 of NOTES.md.
"Held" means what it does above.

### Bugs

1. **Logging out during your own long change stops writes to other projects, even other people's.**
   - Input: with the default settings, Ann's new observations hold Alps. She's also an editor of Bo's
     Baltic. She logs out, and half a second later pushes a small run to Baltic from a session that's
     still open. Then Bo, who isn't in Alps, pushes one there too.
   - Right answer: 201 for both at once, by rule 10, as they get in 0.02 s without the logout.
     NOTES.md only lets a logout wait for its own session's write.
   - Seen, in all three tries: Ann's push took 29.5 s, and Bo's got 503 `project_busy` after 25 s,
     though Baltic had no long change. The logout got 503 after 30 s. It's the same whether she logs
     out of the session that sent the change or out of an idle one.
   - If she pushes to 14 of her other projects instead, or creates 14, everyone waits. A stranger's
     read of his own project took 28.5 s.
   - It needs no `psql`. During a real change of seasons in the project of 10,000 runs, Bo's push to
     Baltic took 5 s, and was answered when that change was.
   - NOTES.md says that a logout which gets the 503 saves nothing. In four of eight tries, the
     session had ended anyway.

2. **Long changes in two projects stop every other project's corrections.**
   - Input: Alps has 300 runs of 10,800 training and 10,800 future values, and gets its observations.
     A second later, while they're being corrected, hold it by a change of seasons. Have `psql` lock
     only the pending run whose model sorts last, so that the change is under way. Three seconds
     later, do all that to a second such project. Then Bo pushes a run of three values to Baltic.
   - Right answer: it's corrected in about half a second, as it is while only Alps is held. The server
     has nothing else that it can work on, and by rule 10 one project's wait doesn't hold up another.
   - Seen, in all three tries: the push got 201, but the run stayed `pending`. Once that lasted 52 s.
     Twice it lasted until the two projects were freed, after 40 s. Four projects that were being
     deleted together did the same for 50 s, until they were freed.

### For the owner to decide

Each was tried, and could hurt a user. NOTES.md implies the second and third.

- **Paging by `status` while runs are being corrected skips or repeats some.** Of 1,000 runs, the
  pages of `sort=status` had only 801, with a `total` of 1,000. Those of `sort=-status` had 1,125.
  Sorting by `model` was exact. README.md gives no warning.
- **A run that's trained on part of the year is fitted to the whole year's observations.** With one
  season, observations from 0 in January to 11 in December, and training values for July alone that
  equal July's observations, the future 0 and 6 become -6 and 5.5. The run is shown as `corrected`.
- **One training value is enough to be `corrected`.** With the observations 0 to 199 and the training
  value 5, the future 4.999, 5 and 5.001 become -0.001, 99.5 and 199.001.
- **Observations can't be removed,** only replaced. A misspelled variable stays until its project goes.
- **A password can't be changed,** so the holder of an account can't shut out someone who learns it.
