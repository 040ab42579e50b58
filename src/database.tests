import keys { FakeKeys }
import sql { Sql }
import server/scenarios
import server/test_db
import ./scenes { add_project, add_run, becomes_corrected, join, new_run, observe, with_server }

with scenarios, Keys, KeyChecks = FakeKeys.with_keys([("DATABASE_URL", "".bytes)])

// Sends the statements in one transaction, as a careless handler or another program might, and
// expects the rule or the constraint with this name to refuse them.
fn expect_refusal(rule: Str, statements: [Sql]) {
  with db.Pool = db.new_pool(), db.Db = test_db.of_scene() {
    expect db.transaction(tx => {
      for statement in statements { tx.execute(db.unchecked(statement)) }
    }) fails e and "{e.detail()}".contains(rule)
  }
}

// The run of tas is corrected, and the run of pr is waiting. Another project has both variables.
fn with_two_runs(scene: fn()) {
  with_server(() => {
    ann = join("ann")
    (project, other) = (add_project(ann), add_project(ann))
    for variable in ["tas", "pr"] { _ = observe(ann, other, [1], variable) }
    _ = observe(ann, project, [11, 21, 31])
    _ = add_run(ann, project, new_run("CESM2", variable: "pr"))
    expect becomes_corrected(ann, add_run(ann, project, new_run("CESM2")))
    scene()
  })
}

const follows: Str = "run_follows_observations_and_seasons"

test "the database refuses to keep a correction once its observations have gone or changed" {
  with_two_runs(() => {
    expect_refusal(follows, ["delete from observations"])
    expect_refusal(follows, [
      "delete from observations",
      "insert into observations select distinct project, 'tas', array['1990-01-01'], array[5] from run",
    ])
    expect_refusal("observed_amounts_are_final", ["update observations set amounts = array[5]"])
  })
}

test "the database refuses a correction from other observations, or from none" {
  with_two_runs(() => {
    expect_refusal(follows, [
      """
        update run set corrected_from = (
          select upload_id from observations where variable = 'tas' and project <> run.project)
        where status = 'corrected'
        """,
    ])
    expect_refusal("has_source_only_if_corrected", ["update run set corrected_from = null"])
    expect_refusal("has_results_only_if_corrected", ["update run set corrected_amounts = null"])
    expect_refusal("has_results_only_if_corrected", [
      "update run set corrected_amounts = future_amounts",
    ])
  })
}

test "the database refuses a correction or an uncovered status that comes from other seasons" {
  with_two_runs(() => {
    halve: Sql = "update observations set seasons = '[[1,2,3,4,5,6],[7,8,9,10,11,12]]'"
    uncover: Sql = """
      update run set status = 'uncovered', uncovered_months = array[1],
        model_quantiles = null, observed_quantiles = null, corrected_amounts = null
      where variable = 'tas'
      """

    expect_refusal(follows, [halve])
    expect_refusal(follows, [uncover, halve])
    expect_refusal(follows, [uncover, "update observations set upload_id = default"])
    expect_refusal("has_months_only_if_uncovered", ["update run set uncovered_months = array[1]"])
    expect_refusal("has_months_only_if_uncovered", [
      uncover,
      "update run set uncovered_months = default",
    ])
  })
}

// A copy of an older build might still be running, and would try to save one.
test "the database refuses a mapping that has fewer quantiles than training values" {
  with_server(() => {
    ann = join("ann")
    project = add_project(ann)
    _ = observe(ann, project, [11, 21, 31])
    training = List.filled_by(102, day => F64(day))
    expect becomes_corrected(ann, add_run(ann, project, new_run("CESM2", training: training)))
    expect_refusal("has_quantile_for_each_value", [
      "update run set model_quantiles = model_quantiles[:101], observed_quantiles = observed_quantiles[:101]",
    ])
  })
}

test "the database refuses to leave a run where it would never be corrected" {
  with_two_runs(() => {
    expect_refusal(follows, [
      "insert into observations select distinct project, 'pr', array['1990-01-01'], array[5] from run",
    ])
    expect_refusal(follows, ["update run set variable = 'tas', model = 'B' where variable = 'pr'"])
    expect_refusal(follows, ["update run set status = 'pending' where variable = 'pr'"])
    expect_refusal(follows, [
      "update run set variable = 'tas', model = 'B', status = 'failed' where variable = 'pr'",
    ])
  })
}
