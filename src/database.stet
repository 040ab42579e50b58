// The tables, and how accounts are kept.
import server/api_keys_sql
import server/db
import server/db_rules
import server/idempotency_sql
import server/jobs_sql
import server/members_sql
import server/owned
import server/session_sql

pub const accounts: members_sql.Accounts = members_sql.Accounts {}

pub type Migrations {}

// At startup the server runs any of these that it hasn't run before. To change a table, add a step
// at the end, and never edit one that has run.
pub Migrations is db.Schema {
  steps = [
    db.app_id("a49dee64fd904174"),
    members_sql.create_table,
    session_sql.create_table,
    idempotency_sql.create_table,
    owned.create_memberships_table,
    db.step(
      "create_project",
      """
        create table project (
          id text primary key,
          name text not null,
          first_year integer not null,
          last_year integer not null check (first_year <= last_year),
          created_by text not null)
        """,
    ),
    db_rules.always(
      "project_has_owner",
      "project",
      "exists (select 1 from st_seat where tenant = project.id and role = 'owner')",
      message: "A project needs an owner.",
    ),
    db.step(
      "create_observations",
      """
        create table observations (
          project text not null references project on delete cascade,
          variable text not null,
          dates text[] not null,
          amounts numeric[] not null,
          uploaded_at timestamptz not null default now(),
          primary key (project, variable))
        """,
    ),
    // A run's id is random, since a sequence would tell how many runs other projects have.
    db.step(
      "create_run",
      """
        create table run (
          project text not null references project on delete cascade,
          id uuid not null default gen_random_uuid(),
          model text not null,
          scenario text not null,
          variable text not null,
          realization text not null,
          first_year integer not null,
          last_year integer not null check (first_year <= last_year),
          training_dates text[] not null,
          training_amounts numeric[] not null,
          future_dates text[] not null,
          future_amounts numeric[] not null,
          created_at timestamptz not null default now(),
          primary key (project, id),
          constraint run_registered_once
            unique (project, variable, model, scenario, realization, first_year, last_year))
        """,
    ),
    jobs_sql.create_calls_table,
    // `revision` goes up each time that the run has to be corrected afresh.
    db.step(
      "add_corrections",
      """
        alter table run
          add column status text not null default 'awaiting_observations',
          add column revision bigint not null default 0,
          add column model_quantiles numeric[],
          add column observed_quantiles numeric[],
          add column corrected_amounts numeric[],
          add constraint has_results_only_if_corrected check (
            num_nonnulls(model_quantiles, observed_quantiles, corrected_amounts)
              = case when status = 'corrected' then 3 else 0 end);
        create index pending_run on run (project, id) where status = 'pending'
        """,
    ),
    api_keys_sql.create_table,
    api_keys_sql.membership_foreign_key,
    // The default is set apart from the column, or the table would be rewritten.
    db.step(
      "add_upload_id",
      """
        alter table observations add column upload_id uuid;
        alter table observations alter column upload_id set default gen_random_uuid();
        update observations set upload_id = default;
        alter table observations alter column upload_id set not null
        """,
    ),
    db_rules.on_update("observed_amounts_are_final", "observations", "new.amounts = old.amounts"),
    // `corrected_from` is the `upload_id` of the observations that the correction was fitted to. An
    // older build doesn't set it, and so couldn't save any correction.
    db.step(
      "add_corrected_from",
      """
        alter table run add column corrected_from uuid;
        update run set corrected_from = (
          select upload_id from observations where project = run.project and variable = run.variable)
        where status = 'corrected';
        alter table run add constraint has_source_only_if_corrected
          check ((corrected_from is not null) = (status = 'corrected'))
        """,
    ).block_rollback(),
    // No change can leave a run with a stale correction, or waiting for what has already come.
    db_rules.always(
      "run_follows_observations",
      "run",
      """
        status = coalesce(
          (select case when upload_id = run.corrected_from then 'corrected' else 'pending' end
            from observations where project = run.project and variable = run.variable),
          'awaiting_observations')
        """,
    ),
    // An older build fits 101 quantiles to any run. This comes first, so that one that's still
    // running can't undo the next step. A run with no mapping is let off before its long array is
    // loaded.
    db.step(
      "require_quantile_for_each_value",
      """
        alter table run add constraint has_quantile_for_each_value check (
          model_quantiles is null or cardinality(model_quantiles) >= cardinality(training_amounts))
        not valid
        """,
    ).block_rollback(),
    db.step(
      "discard_percentile_corrections",
      """
        update run
        set status = 'pending', revision = revision + 1, corrected_from = null,
          model_quantiles = null, observed_quantiles = null, corrected_amounts = null
        where status = 'corrected' and cardinality(model_quantiles) < cardinality(training_amounts)
        """,
    ),
    db.step(
      "validate_quantile_for_each_value",
      "alter table run validate constraint has_quantile_for_each_value",
    ),
    // An older build would lose the seasons when it replaced the observations.
    db.step(
      "add_seasons",
      "alter table observations add column seasons jsonb not null default '[[1,2,3,4,5,6,7,8,9,10,11,12]]'",
    ).block_rollback(),
    // An uncovered run also has a `corrected_from`. `fitted_seasons` goes with that, and its
    // default is right for whatever an older build saves. `quantile_counts` has a number for each
    // season, which is 0 if it has no mapping. An older build's corrections have no counts.
    //
    // The saved rows met stricter constraints, so these aren't validated, which would load every
    // array.
    db.step(
      "add_seasonal_corrections",
      """
        alter table run
          add column fitted_seasons jsonb not null default '[[1,2,3,4,5,6,7,8,9,10,11,12]]',
          add column quantile_counts integer[] not null default '\{}',
          add column uncovered_months integer[] not null default '\{}',
          add constraint has_months_only_if_uncovered
            check ((cardinality(uncovered_months) > 0) = (status = 'uncovered')) not valid,
          drop constraint has_source_only_if_corrected,
          add constraint has_source_only_if_corrected
            check ((corrected_from is not null) = (status in ('corrected', 'uncovered'))) not valid,
          drop constraint has_quantile_for_each_value,
          add constraint has_quantile_for_each_value check (
            model_quantiles is null or 0 = any(quantile_counts)
              or cardinality(model_quantiles) >= cardinality(training_amounts))
            not valid
        """,
    ).block_rollback(),
    db_rules.always(
      "run_follows_observations_and_seasons",
      "run",
      """
        coalesce(
          (select case when upload_id = run.corrected_from and seasons = run.fitted_seasons
              then run.status in ('corrected', 'uncovered') else run.status = 'pending' end
            from observations where project = run.project and variable = run.variable),
          status = 'awaiting_observations')
        """,
    ),
    db_rules.drop("run_follows_observations"),
  ]
}
