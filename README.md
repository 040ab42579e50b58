# Ensemble Bias Correction

An HTTP service on Postgres that corrects the bias of climate ensemble runs. A project uploads the
observations for its training years and registers its runs. In the background, the service fits a
quantile mapping for each run and corrects its future values, which members download as CSV.

## Running it

    stet build
    DATABASE_URL=postgres://user:password@localhost/ensemble tmp/main

It needs Postgres 14 or later, creates its own tables, and listens on 127.0.0.1:8080. `HOST` and
`PORT` change that, and `HOSTS` lists the names that it answers to. Several copies can share a
database. To try it on a development database, run `sh kit/bin/with-database tmp/main`.

The service belongs on a network of trusted people. Anyone who can reach it may join, an owner may
add any account to a project without asking its holder, and storage has no quota.

To upgrade from a build that's older than the migration `require_quantile_for_each_value`, stop its
copies first. They won't start again, and the database refuses a mapping that has too few quantiles.
Before it listens, the new build discards the correction of each run that has over 101 training
values, which takes about 8 s for 1,000 of the largest. Those runs are `pending` until they've been
corrected again.

## An example

```sh
api() { path=$1; shift; curl -sS "127.0.0.1:8080$path" -H "content-type: application/json" "$@"; }
field() { python3 -c "import json, sys; print(json.load(sys.stdin)$1)"; }

ann="authorization: Bearer $(api /join -d '{"name": "ann", "password": "a long password"}' | field '["token"]')"
project=/projects/$(api /projects -H "$ann" \
  -d '{"name": "Alps", "training_years": {"first": 1981, "last": 2010}}' | field '["id"]')
script="authorization: Bearer $(api $project/keys -H "$ann" \
  -d '{"label": "cluster", "password": "a long password"}' | field '["key"]')"

api $project/observations/tas -X PUT -H "$script" \
  -d '{"dates": ["1990-01-01", "1990-01-02", "1990-01-03"], "values": [8, 21, 40]}'
run=$(api $project/runs -H "$script" -d '{"runs": [{
  "model": "CESM2", "scenario": "ssp245", "variable": "tas", "period": {"first": 2041, "last": 2070},
  "training": {"dates": ["1990-01-01", "1990-01-02", "1990-01-03"], "values": [10, 20, 30]},
  "future": {"dates": ["2050-01-01", "2050-01-02"], "values": [15, 35.1]}}]}' | field '["ids"][0]')

sleep 2
api /runs -H "$ann" -G --data-urlencode 'filter=status = "corrected"' -d sort=scenario,-model
api $project/runs/$run/corrected.csv -H "$ann"
```

The last command prints:

    date,raw,corrected
    2050-01-01,15,14.5
    2050-01-02,35.1,45.1

## How a value is corrected

The mapping pairs N quantiles of the run's training values with those of the observations, where N
is the number of training values, but at least 101. Quantile i, from 0 to N − 1, is taken at the
probability i / (N − 1), and is interpolated between the two nearest ranks, as NumPy and R do by
default. One mapping serves all seasons.

| A value that is | Becomes |
|-|-|
| Between two of the model's quantiles | The same part of the way between the two observed ones |
| Equal to one or more of them | The observed one in the middle of those, or the lower of the two in the middle |
| Above the training maximum | Itself, plus the observed maximum less the training maximum |
| Below the training minimum | Itself, plus the observed minimum less the training minimum |

Uploaded values are read as 64-bit floats and rounded to nine decimal places, so send small
quantities in a larger unit, such as mm/day. From there the arithmetic is decimal: an offset is
exact, and an interpolation is rounded down at the ninth place. A series whose largest magnitude is
above zero and below 0.000001 gets 400, since little of it would be left.

Leave missing days out. A value of exactly -9999 gets 400, but any other marker within a billion of
zero, such as -999, is taken as real.

## Routes

`P` stands for `/projects/:project`. A role includes those before it: viewer, editor, owner. Whoever
isn't in a project gets 404 from its routes.

| Route | Who | What it does |
|-|-|-|
| `POST /join`, `POST /login` | anyone | Takes `name` and `password`, and returns a bearer `token` |
| `POST /logout` | signed in | Ends the session |
| `POST /projects`, `GET /projects` | signed in | Creates a project that you own, or lists yours |
| `GET /runs` | signed in | Browses the runs of all your projects |
| `GET P`, `GET P/members`, `GET P/observations` | viewer | Shows the project, its members or its observed variables |
| `GET P/runs`, `GET P/runs/:id` | viewer | Browses its runs, or shows one |
| `GET P/runs/:id/corrected.csv`, `GET P/runs/:id/mapping` | viewer | The corrected series, or all the quantiles. 409 until it's corrected |
| `PUT P/observations/:variable` | editor, key | Replaces a variable's observations, and corrects its runs again |
| `POST P/runs` | editor, key | Registers a batch of runs, all or none, and returns their `ids` |
| `DELETE P/runs/:id` | editor | Deletes a run |
| `POST P/members` | owner | Gives the account with this `name` this `role` |
| `DELETE P/members/:id` | owner, or that member | Removes a member |
| `POST P/keys`, `GET P/keys`, `DELETE P/keys/:id` | owner | Creates, lists or revokes upload keys |
| `DELETE P` | owner | Deletes the project and everything in it |
| `GET /healthz` | anyone | Says whether the server is ready |

A run's `status` is `awaiting_observations`, `pending` or `corrected`. To tell apart one model's runs
under one scenario, give each a `realization`, which is `r1` by default.

Browsing takes a `filter`, such as `model in ("CESM2", "MIROC6") and status != "corrected"`, and a
`sort`, where a minus means descending. Both can use `id`, `project`, `model`, `scenario`, `variable`,
`realization`, `first_year`, `last_year`, `status` and `created_at`. The reply's `total` counts all
the matches. Every list takes a `limit` of up to 100, and as `after`, the previous page's `next`.

A script that may retry an upload should send an `idempotency-key` header, so that a repeat gets the
first reply.

In a project that has thousands of long runs, replacing observations or deleting the project can take
minutes. Each is allowed 30, so give the client and any proxy as long. Meanwhile the project's other
writes wait. One that gets 503 `project_busy` has saved nothing, so send it again.

## What's proved and what's tested

Proved, for every input:
- Under one mapping, a larger value is never corrected to less than a smaller one.
- A value above the training maximum, or below the minimum, gets exactly that end's offset, and the
  ends of a fitted mapping are the true minimums and maximums of the samples.
- Reordering the training values or the observations changes no corrected value, with or without ties.
- A value inside the training range is corrected to one inside the observed range.
- The number of quantiles, each of them, the one that a tie gets, and each value between two of them
  is just as "How a value is corrected" says, to the last decimal place.
- If a run has over 100 training values, all different, and there are just as many observations,
  correcting those training values gives back exactly the observations, rank for rank.
- If a run's training values are the observations plus a constant, exactly that constant is taken
  from every value. So a model with no bias is left as it is.
- The background work computes one result for each future value, in order, by the mapping that it
  fitted from the samples it was given, and returns that same mapping.

Proved, for every route, including any that's added later:
- It reaches a project's runs and observations only after the caller's membership of that project
  has been looked up and found, in the same request. The one other way to runs, which `GET /runs`
  takes, is limited to the projects of the signed-in caller.
- It changes a run or an observed series only after it has found the caller, or their key's creator,
  to be an editor or an owner there, and in a transaction that has locked the project. That leaves
  out deleting a whole project.

Those two stop at the server library. A proof sees which calls are made, and not which rows Postgres
returns, so it trusts sign-in, the lookup of a membership or a key, and the SQL that picks out a
project's rows. `stet test` refuses a statement that names a table directly. The background work has
no caller, and the library gives it each run's own project.

Only tested:
- Reading and rounding uploads, loading a run's samples, saving its results and writing the CSV,
  where each date stays with its own values, in the order of the upload. A download and a mapping
  of 200,000 values are compared with a plain version in exact fractions.
- That the rows which come back never show or count a run from another project, and that a key only
  uploads to its own. Every route is tried as a stranger and as someone who has been removed. Lists
  and totals are compared with a plain list as members come and go, and an outsider gets the same
  replies, byte for byte, whether or not a project has a run. How long a reply takes isn't compared.
- That only an owner can delete a project, manage its keys, give roles or remove someone else.
- That an upload saves nothing once its sender's role, key or session has ended, even if that
  happens while it's arriving or waiting to be saved.
- That a batch is saved whole, and that a run ends up corrected from the latest observations,
  through races, crashes and lost replies.
- That an upgrade corrects again the runs that had too few quantiles, and no others.
- That a crowd of writes to a busy project, from one member or many, holds up no other project, that
  strangers don't delay a member's write, and that a project can be deleted or corrected again when
  that takes minutes. A held lock stands in for a large project. The largest crowd is 3,500 writes
  of one kind, on the built server.
- That a series is refused if it's too small to keep or has -9999, and still opens if it's already saved.
- The limits on a series' values, a batch's runs, a project's runs and variables, and someone's projects.

Checked by the database at every commit, whichever route, job or other program made it:
- A project has an owner, and no run is registered twice.
- A run has results only while its status is `corrected`, and they name the upload of observations
  that they were made from. That has to be its variable's current upload, whose values can't be edited.
- A saved mapping has at least as many quantiles as its run has training values.
- A run is `awaiting_observations` just when its variable has none.
