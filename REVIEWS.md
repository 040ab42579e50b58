# Reviews

## 2027-01-07, of 37ab0e9

Tried on the built server:
- Odd dates, numbers, labels, paths and filters, paging under each sort, reused idempotency keys,
  strangers, and keys on other routes and projects.
- 1,000 runs, half of them copies, with random seasons, ties and values up to a billion. Each one's
  uncovered months, or its download and report, matched a separate version in exact fractions.
- The largest series and batches, 40 downloads at once, and a project of 10,000 runs.
- Killing the server, or one of two, amid corrections, and cutting its database connections.
- Bursts of 3,500 new keys, new projects, logouts and strangers' writes, bodies that stall, and
  demoting an owner while they create keys.

No wrong value, lost data or leak between projects turned up. The bugs are all about waiting writes.
Below, a project is "held" as in test/crowds.py: `psql` locks its runs, and a change of its
observations or seasons waits for that, standing in for one that takes minutes.

### Bugs

1. **Pushes that wait for one project make another project's pushes fail with 500.**
   - Input: start with `STET_MEMORY=1G`, hold Alps, and send it four pushes, which wait. Each is 32 MB:
     75 runs of 10,800 training and 10,800 future values. Then push two such batches to Baltic at once.
   - Right answer: 201 for both, as they get once Alps is free. Rule 10 of NOTES.md says that writes
     which wait for one project never hold up another, and Alps's are within its queue's limit.
   - Seen: in all six tries, one of the two got 500, "the service is low on memory right now: it may
     have been done, so check before you try again". It saved nothing. On a server that had already
     taken many large pushes, three of six pushes that were sent to Baltic one at a time got it too.
   - With no project held, eight such pushes at once to eight projects gave four or five 500s, and
     with 2 GB twelve gave two. With no memory limit, on a machine of 24 GB, none failed.

2. **Writes that wait for seven busy projects stop the others, even their reads.**
   - Input: with the default settings, hold seven projects, and send each of them one more write. Then,
     as someone who's in none of them, read an eighth project's runs and push it a small one.
   - Right answer: 200 and 201 at once, by rule 10. That's what they get with six such projects, or
     with 13 that are held and have no write waiting.
   - Seen: when the waiting writes were pushes, the two requests took 27 s. When they were changes of
     seasons, the read got 504 after 30 s, and the push got 503 after 30 more. Fourteen held projects
     do the same with no write waiting.

3. **Some waiting writes aren't refused after 30 seconds, and are saved much later.** This is minor.
   - Input: hold a project by a change of seasons for 75 s, and meanwhile replace its observations.
     Or hold it by new observations, and change its seasons.
   - Right answer: NOTES.md says that a write which waits 25 to 30 seconds gets 503 and saves nothing.
   - Seen: no reply for 75 s, and then 204. In the same place, a push or a run's deletion gets its 503
     after 30 s, but without the code `project_busy` that README.md tells a script to retry on.

### For the owner to decide

README.md or NOTES.md gives or implies all but the last of these. Each was tried, and could hurt a user.

- **A marker of -999 is taken as real.** With the observations -999, 10 and 20 and the training values
  5, 10 and 20, a future 7 becomes -595.4, with no warning.
- **Rainfall can go below zero.** With the observations 0, 5 and 10 and the training values 1, 5 and
  10, a future 0 becomes -1.
- **A model that's too dry loses all of its dry days.** With the observations 0 to 9, and training
  values of eight zeros, 5 and 9, every future 0 becomes 3.42.
- **A trend can be stretched, even with one season.** With the observations 0, 10 and 20 and the
  training values 5, 10 and 15, the future 7, 12 and 17 warm by 3.3 on average, and not by 2.
- **Nobody can be removed during a long change,** which may last 30 minutes. The removal got 503 after
  30 s, and the member could still read the project.
- **Anyone who joins can put their project in your lists,** by adding you to it without asking.
- **One project's burst of 6,000 writes reaches others.** With 1 GB, 7 of another project's 240
  requests got 503. Rule 10 says "however many".
- **No copy that's sent with a key can succeed,** though the ticket lets whoever may push send one.
  It's the open question in NOTES.md.
- **There's a limit on keys that neither page gives.** After about 1,000 in one project, creating
  another got 409 `too_many_keys`.
