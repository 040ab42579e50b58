// What a correction gives: the corrected series, the mapping that was fitted, and a monthly report.
import csv
import error
import json { AsText, Json }
import sql { Row }
import uuid { Uuid }
import server/db { Tx }
import server/http
import server/sheets
import server/verbs { Verbs }
import ./access { Member }
import ./calendar
import ./corrections { Status }
import ./mapping { Amount }
import ./report
import ./seasonal
import ./seasons { Season, Seasons }

pub fn add_routes(edit router: http.Router<Text>) {
  router.with(http.Options { cpu: 2s }, group => {
    group.query("GET /projects/:project/runs/:id/mapping", show_mapping)
    group.query("GET /projects/:project/runs/:id/corrected.csv", download)
    group.query("GET /projects/:project/runs/:id/monthly.csv", download_report)
  })
}

// Why a run has no results.
fn refusal(status: Status) -> error.Error {
  if status is :uncovered {
    return error.conflict(
      "this run has future values in a season that has no mapping",
      code: "uncovered",
    )
  }

  error.conflict("this run hasn't been corrected yet", code: "not_corrected")
}

data Fitted is Row {
  id: Uuid,
  status: Status,
  fitted_seasons: AsText<Seasons>,
  quantile_counts: List<Size>,
  model_quantiles: List<Amount>?,
  observed_quantiles: List<Amount>?,
}

// Each list has the quantiles from the minimum to the maximum.
data Quantiles is Json { model: List<Amount>, observed: List<Amount> }
data SeasonQuantiles is Json { months: Season, model: List<Amount>, observed: List<Amount> }
data BySeason is Json { seasons: List<SeasonQuantiles> }

fn show_mapping(member: Member, edit tx: Tx, id: Uuid) -> http.Response {
  fitted = error.found(tx.find<Fitted>(member.runs(), id))
  model = fitted.model_quantiles else fail refusal(fitted.status)
  observed = fitted.observed_quantiles else fail refusal(fitted.status)
  seasons = fitted.fitted_seasons.value
  if seasons.size == 1 {
    return http.json(200, json.encode(Quantiles { model, observed }))
  }

  var mapped = List<SeasonQuantiles>(), start = 0
  for at, months in seasons {
    end = start + fitted.quantile_counts[at]
    if end > start {
      mapped.push(SeasonQuantiles {
        months,
        model: model[start..end],
        observed: observed[start..end],
      })
    }

    start = end
  }

  http.json(200, json.encode(BySeason { seasons: mapped }))
}

data Future is Row {
  id: Uuid,
  status: Status,
  future_dates: List<Text>,
  future_amounts: List<Amount>,
  corrected_amounts: List<Amount>?,
}

fn download(member: Member, edit tx: Tx, id: Uuid) -> http.Response {
  future = error.found(tx.find<Future>(member.runs(), id))
  corrected = future.corrected_amounts else fail refusal(future.status)

  // Every cell is a date or a number, so none can be a spreadsheet's formula.
  var sheet = csv.Writer.for_programs(',')
  sheet.write_row(["date", "raw", "corrected"])
  for at, date in future.future_dates {
    sheet.write_row([date, cell(future.future_amounts[at]), cell(corrected[at])])
  }

  sheets.download("{id}.csv", sheet)
}

data Standing is Row { id: Uuid, status: Status }

// The report isn't saved, so a run that an older build corrected has one too. In one snapshot, a
// corrected run's inputs are the ones that it was corrected from.
fn download_report(member: Member, edit tx: Tx, id: Uuid) -> http.Response {
  run = error.found(tx.find<Standing>(member.runs(), id))
  if run.status is not :corrected { fail refusal(run.status) }

  inputs = corrections.inputs_of(edit tx, member.runs(), member.observations(), id)
  fit = seasonal.fit(inputs.seasons, inputs.training, inputs.observed)

  var sheet = csv.Writer.for_programs(',')
  sheet.write_row([
    "month", "observed", "training_raw", "training_corrected", "future_raw", "future_corrected",
  ])
  for month in calendar.months {
    means = report.means_for(month, fit, inputs.observed, inputs.training, inputs.future)
    columns = [
      means.observed,
      means.training_raw,
      means.training_corrected,
      means.future_raw,
      means.future_corrected,
    ]
    sheet.write_row(["{month}"] + columns.map(mean => mean.map(cell) else ""))
  }

  sheets.download("{id}-monthly.csv", sheet)
}

fn cell(amount: Amount) -> Text { amount.text().without_trailing_zeros() }
