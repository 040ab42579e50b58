// Helpers for the tests whose values are dated by month: a run that several use, and its results.
import server/scenarios { Reply, TestClient, becomes_true }
import ./scenes { becomes_corrected }

pub type Monthly = List<(Int, F64)>  // Each value follows its month.

pub fn monthly_series(year: Int, samples: Monthly) -> Text {
  dates = samples.map(((month, _)) => "{year}-{month.zero_pad(2)}-15")
  scenes.series(dates, samples.map(((_, value)) => value))
}

pub fn observe_monthly(client: TestClient, project: Str, samples: Monthly, variable: Str = "tas") {
  expect client.put("{project}/observations/{variable}", monthly_series(1990, samples)).status()
    == 204
}

pub fn monthly_run(model: Str, training: Monthly, future: Monthly) -> Text {
  scenes.run_of(model, monthly_series(1990, training), monthly_series(2050, future))
}

pub const observed: Monthly = [(1, 0), (1, 10), (7, 20), (7, 30)]
pub const one_higher: Monthly = [(1, 1), (1, 11), (7, 21), (7, 31)]

pub fn run_a(model: Str = "A") -> Text {
  monthly_run(model, [(1, 4), (1, 14), (7, 12), (7, 32)], [(7, 13), (1, 13), (1, 20), (7, 10)])
}

// Its results against `observed`, with one season and with twelve.
pub const a_by_year: Str = "15 15 23.333333333 7.5"
pub const a_by_month: Str = "20.5 9 16 18"
pub const a_report_by_month: List<Text> = ["1,5,9,5,16.5,12.5", "7,25,22,25,11.5,19.25"]

pub fn last_column(sheet: Reply) -> Text {
  sheet.body.lines()[1..].map(line => line.cut_last(',').1 else panic("it has columns")).join(" ")
}

// Waits for the run's corrected values.
pub fn corrected(client: TestClient, run: Str) -> Text {
  expect becomes_corrected(client, run)
  last_column(client.get("{run}/corrected.csv"))
}

// Waits for the run's uncovered months.
pub fn uncovered(client: TestClient, run: Str) -> Text {
  expect becomes_true(2m, () => client.get(run).text_at("status") == "uncovered")
  client.get(run).json_at("uncovered_months")
}

// Returns the months of each season in the mapping, and how many pairs it has.
pub fn mapped(client: TestClient, run: Str) -> List<Text> {
  mapping = client.get("{run}/mapping")
  List.filled_by(mapping.int_at("seasons.size"), at => {
    pairs = mapping.int_at("seasons.{at}.model.size")
    expect mapping.int_at("seasons.{at}.observed.size") == pairs
    "{mapping.json_at("seasons.{at}.months")} {pairs}"
  })
}

// Returns the report's rows that aren't empty.
pub fn filled_rows(sheet: Reply) -> List<Text> {
  [header, ..] = sheet.body.lines() else panic("it has a header")
  expect header == "month,observed,training_raw,training_corrected,future_raw,future_corrected"
  rows = sheet.body.lines()[1..]
  expect rows.map(row => Text(row.cut(',').0)) == List.filled_by(12, at => "{at + 1}")
  expect rows.all(row => row.count(",") == 5)
  rows.filter(row => not row.ends_with(",,,,,")).map(row => Text(row))
}
