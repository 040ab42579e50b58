// What an older build saved still opens, and is corrected by today's rule.
import keys { FakeKeys }
import sql { Sql }
import server/db { Schema }
import server/scenarios { TestClient }
import server/test_db
import ./database { Migrations }
import ./main
import ./monthly {
  a_by_month, a_by_year, a_report_by_month, corrected, filled_rows, last_column, mapped, run_a,
}
import ./scenes {
  add_project, add_run, becomes_corrected, join, new_run, one_season, set_seasons, twelve_seasons,
  with_server,
}

with scenarios, Keys, KeyChecks = FakeKeys.with_keys([("DATABASE_URL", "".bytes)])

// Each is named for the first migration that it lacks, and has this many of them.
table OldBuild                           | migrations: Size {
  before_add_upload_id                   | 13
  before_require_quantile_for_each_value | 17
  before_add_seasons                     | 20
}

const old_project: Str = "/projects/tenant:1"

const saved_project: Sql = """
  with seat as (insert into st_seat (tenant, who, role) values ('tenant:1', 'founder', 'owner'))
  insert into project values ('tenant:1', 'Alps', 1981, 2010, 'founder')
  """

// Starts today's server on that build's database, which has `old_project` and these rows.
fn after_upgrade(build: OldBuild, saved: [Sql], scene: fn()) {
  inserts = [saved_project].list() + saved
  test_db.run(main.main, Migrations.steps[..build.migrations], inserts: inserts, scene)
}

// Its founder has no account, so this gives their membership to a new one.
fn owner_of_old_project() -> TestClient {
  ann = join("ann")
  with db.Pool = db.new_pool(), db.Db = test_db.of_scene() {
    _ = db.execute(db.unchecked("update st_seat set who = (select id from st_member)"))
  }

  ann
}

test "an upgrade ties each saved correction to its observations, and pending work goes on" {
  inserts: [Sql] = [
    """
      insert into observations
      select 'tenant:1', unnest(array['pr', 'tas']), array['1990-01-01'], array[11]
      """,
    """
      insert into run (
        project, model, scenario, variable, realization, first_year, last_year, status,
        training_dates, training_amounts, future_dates, future_amounts,
        model_quantiles, observed_quantiles, corrected_amounts)
      select 'tenant:1', 'CESM2', 'ssp245', variable, 'r1', 2041, 2070, status,
        array['1990-01-01'], array[10], array['2050-01-01'], array[25], results, results, results
      from (values
        ('tas', 'corrected', array[7]), ('pr', 'pending', null), ('psl', 'awaiting_observations', null)
      ) as old (variable, status, results)
      """,
  ]

  after_upgrade(:before_add_upload_id, inserts, () => {
    expect scenarios.becomes_true(1m, () => {
      test_db.rows("""
        select corrected_amounts[1]::int from run join observations using (project, variable)
        where corrected_from = upload_id order by variable
        """)
        == [[some("26")], [some("7")]]
    })
  })
}

// The runs have the training values 0 to `last`, and the answers of 101 percentiles: the longest
// turned 199 into 599.
const percentile_runs: [Sql] = [
  """
    insert into observations values ('tenant:1', 'pr', array_fill('1990-01-01'::text, array[201]),
      array(select generate_series(0, 199)) || 1000)
    """,
  """
    insert into run (
      project, model, scenario, variable, realization, first_year, last_year, status, corrected_from,
      training_dates, training_amounts, future_dates, future_amounts,
      model_quantiles, observed_quantiles, corrected_amounts)
    select project, 'M' || last, 'ssp245', variable, 'r1', 2041, 2070, 'corrected', upload_id,
      dates[:last + 1], array(select generate_series(0, last)), array['2050-01-01'], array[199],
      array(select generate_series(0, 100) * last / 100.0),
      array(select generate_series(0, 198, 2)) || 1000,
      array[case last when 100 then 1099 when 101 then 1098 else 599 end]
    from observations, unnest(array[100, 101, 200]) last
    """,
]

test "an upgrade corrects again each run of over 101 training values, and shows no old answer" {
  after_upgrade(:before_require_quantile_for_each_value, percentile_runs, () => {
    expect test_db.rows("select 1 from run where corrected_amounts[1] = 599").is_empty()

    ann = owner_of_old_project()
    runs = ann.get("/runs")
    for at, (pairs, corrected) in [(101, 1099), (102, 1098), (201, 199)] {
      path = "{old_project}/runs/{runs.text_at("items.{at}.id")}"
      expect becomes_corrected(ann, path)
      expect ann.get("{path}/corrected.csv").body.lines()[1] == "2050-01-01,199,{corrected}"
      expect ann.get("{path}/mapping").int_at("model.size") == pairs
    }

    expect test_db.rows("select model from run where revision = 0") == [[some("M100")]]
  })
}

// Run A, as the build before seasons saved it.
const saved_run_a: [Sql] = [
  """
    insert into observations values ('tenant:1', 'tas',
      array['1990-01-15', '1990-01-15', '1990-07-15', '1990-07-15'], array[0, 10, 20, 30])
    """,
  """
    insert into run (
      project, model, scenario, variable, realization, first_year, last_year, status, corrected_from,
      training_dates, training_amounts, future_dates, future_amounts,
      model_quantiles, observed_quantiles, corrected_amounts)
    select project, 'A', 'ssp245', variable, 'r1', 2041, 2070, 'corrected', upload_id,
      dates, array[4, 14, 12, 32],
      array['2050-07-15', '2050-01-15', '2050-01-15', '2050-07-15'], array[13, 13, 20, 10],
      array(select case when n <= 33 then 4 + 0.24 * n when n <= 66 then 10 + 0.06 * n else 0.54 * n - 22 end
        from generate_series(0, 100) n),
      array(select 0.3 * generate_series(0, 100)), array[15, 15, 23.333333333, 7.5]
    from observations
    """,
]

test "an upgrade keeps a correction, gives it a report, and lets seasons be chosen with no upload" {
  after_upgrade(:before_add_seasons, saved_run_a, () => {
    ann = owner_of_old_project()
    expect test_db.rows("select status from run where revision = 0") == [[some("corrected")]]
    run = "{old_project}/runs/{ann.get("/runs").text_at("items.0.id")}"
    expect ann.get("{old_project}/observations").json_at("items.0.seasons") == one_season
    expect last_column(ann.get("{run}/corrected.csv")) == a_by_year
    expect filled_rows(ann.get("{run}/monthly.csv"))[1] == "7,25,22,20.05,11.5,11.25"

    fresh = add_run(ann, old_project, run_a("fresh"))
    expect becomes_corrected(ann, fresh)
    expect ann.get("{run}/mapping").body == ann.get("{fresh}/mapping").body

    _ = set_seasons(ann, old_project, twelve_seasons)
    expect corrected(ann, run) == a_by_month and mapped(ann, run) == ["[1] 101", "[7] 101"]
    expect filled_rows(ann.get("{run}/monthly.csv")) == a_report_by_month
  })
}

test "saved series that would now be refused are still corrected, and can be copied" {
  with_server(() => {
    ann = join("ann")
    path = add_run(ann, add_project(ann), new_run("CESM2"))
    with db.Pool = db.new_pool(), db.Db = test_db.of_scene() {
      db.transaction(tx => {
        tx.execute(db.unchecked("""
          insert into observations select project, 'tas', training_dates, array[-9999, 8, 21] from run
          """))
        tx.execute(db.unchecked("""
          update run set status = 'pending',
            training_amounts = array[0, 1e-9, 2e-9], future_amounts = array[-9999]
          """))
      })
    }

    expect becomes_corrected(ann, path)
    expect ann.get("{path}/corrected.csv").body.lines()[1] == "2050-01-01,-9999,-19998"

    other = add_project(ann)
    _ = scenes.observe(ann, other, [1, 2, 3])
    copied = "{other}/runs/{scenes.copy_run(ann, path, other).text_at("id")}"
    expect becomes_corrected(ann, copied)
    expect ann.get("{copied}/corrected.csv").body.lines()[1] == "2050-01-01,-9999,-9998"
  })
}
