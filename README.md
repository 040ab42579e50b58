# Ensemble Bias Correction

Climate models run too warm, too cold, too wet or too dry, each in its own way, so an ensemble's runs
have to be corrected against observations before they can be compared. This HTTP service does that.
You create a project, upload the observations for its training years, and push your runs. In the
background, the service fits a quantile mapping for each run and corrects its future values. The
project's members can then browse the runs, and download the corrected series as CSV.

## Running it

The service needs Postgres 14 or later. These commands build it, and start it on a development
database, at 127.0.0.1:8080:

    stet build
    sh kit/bin/with-database tmp/main

It belongs on a network of trusted people. Anyone who can reach it may join, an owner may add any
account to a project without asking its holder, and storage has no quota. To use a database of your
own, see "Deploying and upgrading".

## Correcting a run

Run this in a second terminal. It needs `curl` and `python3`. Ann joins, and creates a project and a
key for her upload script. The script uploads three observed temperatures, and pushes one run. A run
has `training` values, which the mapping is fitted to, and `future` values in its `period`, which
are corrected. Ann then lists her corrected runs, and downloads this one.

```sh
api() { path=$1; shift; curl -sS "127.0.0.1:8080$path" -H "content-type: application/json" "$@"; }
field() { python3 -c "import json, sys; print(json.load(sys.stdin)$1)"; }

ann="authorization: Bearer $(api /join -d '{"name": "ann", "password": "a long password"}' | field '["token"]')"
project=/projects/$(api /projects -H "$ann" \
  -d '{"name": "Alps", "training_years": {"first": 1981, "last": 2010}}' | field '["id"]')
script="authorization: Bearer $(api $project/keys -H "$ann" \
  -d '{"label": "cluster", "password": "a long password"}' | field '["key"]')"

api $project/observations/tas -X PUT -H "$script" \
  -d '{"dates": ["1990-01-01", "1990-01-02", "1990-01-03"], "values": [8, 21, 40]}'
run=$(api $project/runs -H "$script" -d '{"runs": [{
  "model": "CESM2", "scenario": "ssp245", "variable": "tas", "period": {"first": 2041, "last": 2070},
  "training": {"dates": ["1990-01-01", "1990-01-02", "1990-01-03"], "values": [10, 20, 30]},
  "future": {"dates": ["2050-01-01", "2050-01-02"], "values": [15, 35.1]}}]}' | field '["ids"][0]')

sleep 2
api /runs -H "$ann" -G --data-urlencode 'filter=status = "corrected"' -d sort=scenario,-model
api $project/runs/$run/corrected.csv -H "$ann"
```

The last command prints:

    date,raw,corrected
    2050-01-01,15,14.5
    2050-01-02,35.1,45.1

## How a value is corrected

A value belongs to the season of its date's month, and is corrected by that season's mapping. The
mapping pairs N quantiles of the season's training values with those of its observations, where N is
the number of those training values, but at least 101. Quantile i, from 0 to N − 1, is taken at the
probability i / (N − 1), and is interpolated between the two nearest ranks, as NumPy and R do by
default. The maximums and minimums below are the season's too.

| A value that is | Becomes |
|-|-|
| Between two of the model's quantiles | The same part of the way between the two observed ones |
| Equal to one or more of them | The observed one in the middle of those, or the lower of the two in the middle |
| Above the training maximum | Itself, plus the observed maximum less the training maximum |
| Below the training minimum | Itself, plus the observed minimum less the training minimum |

Uploaded values are read as 64-bit floats and rounded to nine decimal places, so send small
quantities in a larger unit, such as mm/day. From there the arithmetic is decimal: an offset is
exact, and an interpolation is rounded down at the ninth place. A series whose largest magnitude is
above zero and below 0.000001 gets 400, since little of it would be left.

Leave missing days out. A value of exactly -9999 gets 400, but any other marker within a billion of
zero, such as -999, is taken as real.

## Seasons

A variable has one season of twelve months, until an editor chooses others:

```sh
api $project/observations/tas/seasons -X PUT -H "$ann" \
  -d '{"seasons": [[12,1,2], [3,4,5], [6,7,8], [9,10,11]]}'
```

Each month has to appear exactly once, and no season may be empty. A season's months needn't be
adjacent. The variable needs observations first, and replacing them keeps its seasons. The choice
applies to all of its runs in the project, which are corrected again unless only the order differs.
Months are shown ascending, and seasons by their lowest month.

With one season, a run's mapping is `{"model": […], "observed": […]}`. With several, it's
`{"seasons": [{"months": […], "model": […], "observed": […]}, …]}`, for those that have a mapping.

A season that lacks training values or observations has none. If a future value falls in it, the run
becomes `uncovered`, and its `uncovered_months` lists the months of those values. Its download,
mapping and report get 409 `uncovered` until new observations or seasons cover it.

To see what a choice does, download a run's monthly report once it has been corrected again:

```sh
sleep 2
api $project/runs/$run/monthly.csv -H "$ann"
```

It has a row for each of the 12 months, and begins:

    month,observed,training_raw,training_corrected,future_raw,future_corrected
    1,23,20,23,25.05,29.8
    2,,,,,

Each cell is the exact mean of that month's values over all years, rounded down at the ninth place.
`training_corrected` is the mean of the training values, each corrected by its season's mapping. A
cell with no values or no mapping is empty.

**Quantile mapping can stretch a model's trend, and narrower seasons may stretch it more.** In one
30-year temperature study, a warming of 4 degrees became 5.3 with twelve seasons. The report shows
this: compare `future_raw` less `training_raw` with `future_corrected` less `training_corrected`.

## Copying a run

To compare two sets of observations or seasons, copy a run into a second project:

```sh
other_project=/projects/$(api /projects -H "$ann" \
  -d '{"name": "Alps, by station", "training_years": {"first": 1981, "last": 2010}}' | field '["id"]')
api $other_project/runs/copy -H "$ann" -d "{\"run\": \"$run\"}"
```

The reply is 201 with the copy's `id`. The copy has the original's model, scenario, variable,
realization, period and saved series, and is corrected by its own project's observations and seasons.
Nothing ties the two together afterwards.

You have to be an editor or an owner of the project that gets the copy, and in the original's with
any role. Otherwise the run gets 404, as one that doesn't exist does. An upload key finds only its own
project's runs, so copying takes a session. After that a push's refusals apply, in this order: 400 for
a training date outside the project's training years, 409 `too_many_runs` and 409 `duplicate_run`.

## Routes

`P` stands for `/projects/:project`. A role includes those before it: viewer, editor, owner. Whoever
isn't in a project gets 404 from its routes.

| Route | Who | What it does |
|-|-|-|
| `POST /join`, `POST /login` | anyone | Takes `name` and `password`, and returns a bearer `token` |
| `POST /logout` | signed in | Ends the session |
| `POST /projects`, `GET /projects` | signed in | Creates a project that you own, or lists yours |
| `GET /runs` | signed in | Browses the runs of all your projects |
| `GET P`, `GET P/members`, `GET P/observations` | viewer | Shows the project, its members, or its observed variables and their `seasons` |
| `GET P/runs`, `GET P/runs/:id` | viewer | Browses its runs, or shows one |
| `GET P/runs/:id/corrected.csv`, `GET P/runs/:id/mapping` | viewer | The corrected series, or all the quantiles. 409 until it's corrected |
| `GET P/runs/:id/monthly.csv` | viewer | Each month's means, before and after correction. 409 until it's corrected |
| `PUT P/observations/:variable` | editor, key | Replaces a variable's observations, and corrects its runs again |
| `PUT P/observations/:variable/seasons` | editor | Chooses a variable's seasons, and corrects its runs again |
| `POST P/runs` | editor, key | Registers a batch of runs, all or none, and returns their `ids` |
| `POST P/runs/copy` | editor | Registers a copy of the `run` with this id, and returns the copy's `id` |
| `DELETE P/runs/:id` | editor | Deletes a run |
| `POST P/members` | owner | Gives the account with this `name` this `role` |
| `DELETE P/members/:id` | owner, or that member | Removes a member |
| `POST P/keys`, `GET P/keys`, `DELETE P/keys/:id` | owner | Creates, lists or revokes upload keys |
| `DELETE P` | owner | Deletes the project and everything in it |
| `GET /healthz` | anyone | Says whether the server is ready |

A run's `status` is `awaiting_observations`, `pending`, `corrected` or `uncovered`. To tell apart one
model's runs under one scenario, give each a `realization`, which is `r1` by default.

Browsing takes a `filter`, such as `model in ("CESM2", "MIROC6") and status != "corrected"`, and a
`sort`, where a minus means descending. Both can use `id`, `project`, `model`, `scenario`, `variable`,
`realization`, `first_year`, `last_year`, `status` and `created_at`. The reply's `total` counts all
the matches. Every list takes a `limit` of up to 100, and as `after`, the previous page's `next`.

A script that may retry an upload or a copy should send an `idempotency-key` header, so that a repeat
gets the first reply.

## Limits

The service doesn't judge whether a correction makes sense:
- A run that's trained on part of a season, or on one value, is still `corrected` against all of that
  season's observations.
- A model that's too dry can lose its dry days. If it has more than twice as many as were observed,
  they all get some rain.
- Nothing is clipped, so rainfall can go below zero.

Some things can't be done:
- A project can't have more than 1,000 keys. Another gets 409 `too_many_keys`.
- Observations can be replaced, but not removed.
- A password can't be changed.
- Nobody can be removed from a project while it's held by a long change (see below).

A script should allow for these:
- Paging by `status` while runs are being corrected can skip or repeat runs. Paging by `model` doesn't.
- Different requests need different idempotency keys. A write that's sent at the same instant as a long
  change with the same key can delay its own project's writes for 10 s, and then gets a 503 with no code.

NOTES.md gives the largest uploads and projects, and the rules for names, dates and values.

## Long changes and busy projects

In a project that has thousands of long runs, replacing observations, changing seasons or deleting the
project can take minutes. Each of these long changes is allowed 30 minutes, so give the client and any
proxy as long. Meanwhile the project is held: its other writes and its corrections wait, and so does a
logout by the change's sender. A write or a logout that can't begin within 25 to 30 seconds gets 503
`project_busy`, whichever server has the long change. It has changed nothing, so send it again.

Other projects are served as usual, within these limits. They're for each running server, and the
sizes are for each GB of its memory limit, which `STET_MEMORY` sets. Give it at least 1 GB for 32 MiB
uploads.

| Limit | Past it |
|-|-|
| Long changes in 12 projects at a time | Another waits, and may be refused, but doesn't hold its project |
| 128 MiB in the bodies of those changes | Another gets `project_busy` at once |
| 1,536 writes that wait for long changes, with 64 MiB in their bodies | Another gets `project_busy` within a few seconds |
| 256 MiB in all uploads and replies of over 64 KiB | An upload waits, and after 30 s gets a 503 with no code. A large reply gets 503 |
| About 5,000 open requests | Anyone's may be refused, before the service knows whose it is |

If thousands of writes come faster than their senders can be looked up, some of those may also get a
503 that has no code.

## What's proved and what's tested

### Proved

These hold for every input, once its values have been rounded to nine places:
- Each value gets exactly the correction that a run with only its season's training values and
  observations would give it. No other season's samples change it.
- Within a season, a larger value is never corrected to less than a smaller one.
- A value above its season's training maximum, or below the minimum, gets exactly that end's offset,
  and the ends of a fitted mapping are the true minimums and maximums of the season's samples.
- Reordering the training values or the observations changes no corrected value, with or without ties.
- A value inside its season's training range is corrected to one inside its observed range.
- A mapping's quantiles, and the correction of a value that equals one or falls between two, are just
  as "How a value is corrected" says, to the last decimal place.
- If a season has over 100 training values, all different, and there are just as many observations,
  correcting those training values gives back exactly the observations, rank for rank.
- If a season's training values are its observations plus a constant, exactly that constant is taken
  from every value in it. So a model with no bias is left as it is.
- Correcting a run gives one result for each future value, in order, each by its season's mapping.
- A run is found to be uncovered just when a future value's season lacks training values or
  observations. Its uncovered months are then the months of those values, ascending.
- Each of the report's means is exact, rounded down at the ninth place, and is missing just when
  there are no values or no mapping. That the report uses the same mappings as the download is only
  tested.

Those are about the calculation. Getting values into it and out of it is only tested, as listed below.

These hold for every route, including any that's added later:
- A request reaches a project's runs and observations only after finding that its sender is a member.
- Only `GET /runs` and a copy look for runs across projects, and they look only in the sender's own.
  A copy that's sent with a key looks only in that key's project.
- A request changes runs, observations or seasons only after finding that its sender, or its key's
  creator, is an editor or an owner, and only while it has the project locked. Who may delete a whole
  project is only tested.

These three trust the server library to sign people in, to look up memberships and keys, and to write
the SQL that picks out a project's rows. Which rows Postgres then returns is only tested, and
`stet test` refuses a statement that names a table directly. They don't cover the background work,
which has no sender, and is given each run's own project by the library.

### Only tested

**The numbers that you download are the calculated ones.**
- Uploads are read and rounded, each date is put in its month, and the results are saved and shown
  unchanged. In a download, each date stays with its own values, in the order of the upload. A download,
  a mapping and a report of 200,000 values are compared with a plain version in exact fractions.
- Seasons are checked, put in order, and kept when their observations are replaced.
- A copy gives the same answers as a push of its original's upload, up to the largest run, and neither
  run changes the other.

**Results are up to date.**
- A run ends up corrected from the latest observations, through races, crashes and lost replies. A
  change of seasons is tried with races and a crash.
- Once a change of seasons or observations has been answered, nothing from the earlier ones is shown.
- An upgrade corrects again the runs that had too few quantiles, and no others. A run that was
  corrected before there were seasons has a report, and a saved series that would now be refused still opens.

**An upload is saved whole, or refused.**
- A batch is saved whole or not at all. So is a copy that races a deletion, a push or another copy.
- A series is refused if it's too small to keep or has -9999.
- The limits hold on names, a series' values, a batch's runs, a project's runs, variables and keys,
  and someone's projects.

**A project is private to its members.**
- The rows that come back never show or count a run from another project, and a key only uploads to
  its own. Every route is tried as a stranger and as someone who has been removed. Lists and totals
  are compared with a plain list as members come and go.
- An outsider gets the same replies, byte for byte, whether or not a project has a run, even if they
  try to copy it. How long a reply takes isn't compared.
- Only an owner can delete a project, manage its keys, give roles or remove someone else.
- An upload saves nothing once its sender's role, key or session has ended, even if that happens
  while it's arriving or waiting to be saved.

**A busy project doesn't hold up the others.** In these tests, a lock stands in for a large project.
- A project can be deleted or corrected again when that takes minutes, and its reads are answered
  while it's held.
- Each kind of write that waits too long, behind each kind of long change, is refused in time and
  changes nothing. Most of those are also tried from a second server.
- Another project's reads, writes and corrections are served during 12 long changes, while 18 more
  wait. Its writes are also served while a logout waits, and a refused logout ends nothing.
- A crowd of writes to one held project, or to five, holds up no other, and strangers don't delay a
  member's write. The largest crowd is 3,500 writes, on the built server with 1 GB of memory.
- With 1 GB, 20 pushes of 32 MB at once are each saved or refused, and two are saved while such pushes
  wait for up to 12 held projects.

### Checked by the database

The database checks these at every commit, whichever route, job or other program made it:
- A project has an owner, and no run is registered twice.
- A run has results only while its status is `corrected`, and uncovered months only while it's
  `uncovered`. Either names the seasons and the upload of observations that it came from. Those have
  to be its variable's current ones, and an upload's values can't be edited.
- A run's mappings have, in all, at least as many quantiles as it has training values, unless one of
  its seasons has no mapping.
- A run is `awaiting_observations` just when its variable has none.

## Deploying and upgrading

    stet build
    DATABASE_URL=postgres://user:password@localhost/ensemble tmp/main

The server creates its own tables. `HOST` and `PORT` say where it listens, and `HOSTS` lists the names
that it answers to. Several servers can share a database. Each opens up to 28 connections to it: 12 for
long changes, and 16 for all else, or as many as `SQL_POOL` says.

To upgrade from a build that has no seasons, stop its servers first, since one that replaced some
observations would lose their seasons. They won't start again. Existing corrections stay.

If that build is also older than the migration `require_quantile_for_each_value`, its mappings may
have too few quantiles. Before it listens, the new build then discards the correction of each run
that has over 101 training values, which takes about 8 s for 1,000 of the largest. Those runs are
`pending` until they've been corrected again.
