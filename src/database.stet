// The tables, and how accounts are kept.
import server/api_keys_sql
import server/db
import server/db_rules
import server/idempotency_sql
import server/jobs_sql
import server/members_sql
import server/owned
import server/session_sql

pub const accounts: members_sql.Accounts = members_sql.Accounts {}

pub type Migrations {}

// At startup the server runs any of these that it hasn't run before. To change a table, add a step
// at the end, and never edit one that has run.
pub Migrations is db.Schema {
  steps = [
    db.app_id("a49dee64fd904174"),
    members_sql.create_table,
    session_sql.create_table,
    idempotency_sql.create_table,
    owned.create_memberships_table,
    db.step(
      "create_project",
      """
        create table project (
          id text primary key,
          name text not null,
          first_year integer not null,
          last_year integer not null check (first_year <= last_year),
          created_by text not null)
        """,
    ),
    db_rules.always(
      "project_has_owner",
      "project",
      "exists (select 1 from st_seat where tenant = project.id and role = 'owner')",
      message: "A project needs an owner.",
    ),
    db.step(
      "create_observations",
      """
        create table observations (
          project text not null references project on delete cascade,
          variable text not null,
          dates text[] not null,
          amounts numeric[] not null,
          uploaded_at timestamptz not null default now(),
          primary key (project, variable))
        """,
    ),
    // A run's id is random, since a sequence would tell how many runs other projects have.
    db.step(
      "create_run",
      """
        create table run (
          project text not null references project on delete cascade,
          id uuid not null default gen_random_uuid(),
          model text not null,
          scenario text not null,
          variable text not null,
          realization text not null,
          first_year integer not null,
          last_year integer not null check (first_year <= last_year),
          training_dates text[] not null,
          training_amounts numeric[] not null,
          future_dates text[] not null,
          future_amounts numeric[] not null,
          created_at timestamptz not null default now(),
          primary key (project, id),
          constraint run_registered_once
            unique (project, variable, model, scenario, realization, first_year, last_year))
        """,
    ),
    jobs_sql.create_calls_table,
    // `revision` goes up each time that the run's observations are replaced.
    db.step(
      "add_corrections",
      """
        alter table run
          add column status text not null default 'awaiting_observations',
          add column revision bigint not null default 0,
          add column model_quantiles numeric[],
          add column observed_quantiles numeric[],
          add column corrected_amounts numeric[],
          add constraint has_results_only_if_corrected check (
            num_nonnulls(model_quantiles, observed_quantiles, corrected_amounts)
              = case when status = 'corrected' then 3 else 0 end);
        create index pending_run on run (project, id) where status = 'pending'
        """,
    ),
    api_keys_sql.create_table,
    api_keys_sql.membership_foreign_key,
  ]
}
