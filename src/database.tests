import keys { FakeKeys }
import sql { Sql }
import server/scenarios
import server/test_db
import ./main
import ./scenes { add_project, add_run, becomes_corrected, join, new_run, observe, with_server }

with scenarios, Keys, KeyChecks = FakeKeys.with_keys([("DATABASE_URL", "".bytes)])

// Sends the statements in one transaction, as a careless handler or another program might, and
// expects the rule or the constraint with this name to refuse them.
fn expect_refusal(rule: Str, statements: [Sql]) {
  with db.Pool = db.new_pool(), db.Db = test_db.of_scene() {
    expect db.transaction(tx => {
      for statement in statements { tx.execute(db.unchecked(statement)) }
    }) fails e and "{e.detail()}".contains(rule)
  }
}

// The run of tas is corrected, and the run of pr is waiting. Another project has both variables.
fn with_two_runs(scene: fn()) {
  with_server(() => {
    ann = join("ann")
    (project, other) = (add_project(ann), add_project(ann))
    for variable in ["tas", "pr"] { _ = observe(ann, other, [1], variable) }
    _ = observe(ann, project, [11, 21, 31])
    _ = add_run(ann, project, new_run("CESM2", variable: "pr"))
    expect becomes_corrected(ann, add_run(ann, project, new_run("CESM2")))
    scene()
  })
}

const follows: Str = "run_follows_observations"

test "the database refuses to keep a correction once its observations have gone or changed" {
  with_two_runs(() => {
    expect_refusal(follows, ["delete from observations"])
    expect_refusal(follows, [
      "delete from observations",
      "insert into observations select distinct project, 'tas', array['1990-01-01'], array[5] from run",
    ])
    expect_refusal("observed_amounts_are_final", ["update observations set amounts = array[5]"])
  })
}

test "the database refuses a correction from other observations, or from none" {
  with_two_runs(() => {
    expect_refusal(follows, [
      """
        update run set corrected_from = (
          select upload_id from observations where variable = 'tas' and project <> run.project)
        where status = 'corrected'
        """,
    ])
    expect_refusal("has_source_only_if_corrected", ["update run set corrected_from = null"])
    expect_refusal("has_results_only_if_corrected", ["update run set corrected_amounts = null"])
    expect_refusal("has_results_only_if_corrected", [
      "update run set corrected_amounts = future_amounts",
    ])
  })
}

test "the database refuses to leave a run where it would never be corrected" {
  with_two_runs(() => {
    expect_refusal(follows, [
      "insert into observations select distinct project, 'pr', array['1990-01-01'], array[5] from run",
    ])
    expect_refusal(follows, ["update run set variable = 'tas', model = 'B' where variable = 'pr'"])
    expect_refusal(follows, ["update run set status = 'pending' where variable = 'pr'"])
    expect_refusal(follows, [
      "update run set variable = 'tas', model = 'B', status = 'failed' where variable = 'pr'",
    ])
  })
}

test "an upgrade ties each saved correction to its observations, and pending work goes on" {
  inserts: [Sql] = [
    """
      with seat as (insert into st_seat (tenant, who, role) values ('tenant:1', 'ann', 'owner'))
      insert into project values ('tenant:1', 'Alps', 1981, 2010, 'ann')
      """,
    """
      insert into observations
      select 'tenant:1', unnest(array['pr', 'tas']), array['1990-01-01'], array[11]
      """,
    """
      insert into run (
        project, model, scenario, variable, realization, first_year, last_year, status,
        training_dates, training_amounts, future_dates, future_amounts,
        model_quantiles, observed_quantiles, corrected_amounts)
      select 'tenant:1', 'CESM2', 'ssp245', variable, 'r1', 2041, 2070, status,
        array['1990-01-01'], array[10], array['2050-01-01'], array[25], results, results, results
      from (values
        ('tas', 'corrected', array[7]), ('pr', 'pending', null), ('psl', 'awaiting_observations', null)
      ) as old (variable, status, results)
      """,
  ]

  test_db.run(main.main, Migrations.steps[..13], inserts: inserts, () => {
    expect scenarios.becomes_true(1m, () => {
      test_db.rows("""
        select corrected_amounts[1]::int from run join observations using (project, variable)
        where corrected_from = upload_id order by variable
        """)
        == [[some("26")], [some("7")]]
    })
  })
}
