import json
import random

expect in_order([[6, 7, 8], [12, 2, 1], [11, 10, 9], [3, 4, 5]])
  == [[1, 2, 12], [3, 4, 5], [6, 7, 8], [9, 10, 11]]

// Months that have the same label share a season.
fn labeled(labels: [u8; 12]) -> Seasons {
  calendar.months.group_by(month => labels[month - 1] % 12).values().map(months => Season(months))
}

test "the same seasons are put in the same order, however they're sent" (
  labels: [u8; 12],
  seed: u64,
) {
  var rng = random.new(seed), shuffled = List<Season>()
  for season in labeled(labels) {
    var months: List<Month> = copy season
    rng.shuffle(edit months)
    shuffled.push(months)
  }

  rng.shuffle(edit shuffled)
  expect in_order(shuffled) == labeled(labels)
}

test "seasons are refused unless each month is in exactly one, and none is empty" {
  text = each(
    "[]",
    "[[1,2,3,4,5,6],[7,8,9,10,11]]",
    "[[1,2,3,4,5,6],[6,7,8,9,10,11,12]]",
    "[[1,1,2,3,4,5,6,7,8,9,10,11,12]]",
    "[[1,1,3,4,5,6,7,8,9,10,11,12]]",
    "[[0,1,2,3,4,5,6,7,8,9,10,11]]",
    "[[1,2,3,4,5,6,7,8,9,10,11,12],[]]",
    "[[1,2,3,4,5,6,7,8,9,10,11,12],[13]]",
  )
  expect json.try_decode<Seasons>(text) is none
}
