// What a correction gives: the corrected series, and the mapping that was fitted.
import csv
import error
import json { Json }
import sql { Row }
import uuid { Uuid }
import server/db { Tx }
import server/http
import server/sheets
import server/verbs { Verbs }
import ./access { Member }
import ./mapping { Amount }

pub fn add_routes(edit router: http.Router<Text>) {
  router.with(http.Options { cpu: 2s }, group => {
    group.query("GET /projects/:project/runs/:id/mapping", show_mapping)
    group.query("GET /projects/:project/runs/:id/corrected.csv", download)
  })
}

fn not_corrected() -> error.Error {
  error.conflict("this run hasn't been corrected yet", code: "not_corrected")
}

data Fitted is Row { id: Uuid, model_quantiles: List<Amount>?, observed_quantiles: List<Amount>? }

// Each list has the quantiles from the minimum to the maximum.
data Quantiles is Json { model: List<Amount>, observed: List<Amount> }

fn show_mapping(member: Member, edit tx: Tx, id: Uuid) -> Quantiles {
  fitted = error.found(tx.find<Fitted>(member.runs(), id))
  Quantiles {
    model: fitted.model_quantiles else fail not_corrected(),
    observed: fitted.observed_quantiles else fail not_corrected(),
  }
}

data Future is Row {
  id: Uuid,
  future_dates: List<Text>,
  future_amounts: List<Amount>,
  corrected_amounts: List<Amount>?,
}

fn download(member: Member, edit tx: Tx, id: Uuid) -> http.Response {
  future = error.found(tx.find<Future>(member.runs(), id))
  corrected = future.corrected_amounts else fail not_corrected()

  // Every cell is a date or a number, so none can be a spreadsheet's formula.
  var sheet = csv.Writer.for_programs(',')
  sheet.write_row(["date", "raw", "corrected"])
  for at, date in future.future_dates {
    sheet.write_row([date, cell(future.future_amounts[at]), cell(corrected[at])])
  }

  sheets.download("{id}.csv", sheet)
}

fn cell(amount: Amount) -> Text { amount.text().without_trailing_zeros() }
