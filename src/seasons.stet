// How a variable's year is divided. Each season is fitted by itself.
import ./calendar { Month }

// Its months needn't be adjacent.
pub type Season = List<Month>
  where it.size >= 1, "can't be empty",
    it.all(month => it.count(each => each == month) == 1), "can't repeat a month"

pub type Seasons = List<Season>
  where calendar.months.all(month => it.count(season => season.has(month)) == 1),
    "must have each month from 1 to 12 exactly once"

pub const whole_year: Seasons = [calendar.months]

// Months go in ascending order, and seasons by their lowest month. Seasons are saved this way, so
// the same ones in another order are equal.
pub fn in_order(seasons: Seasons) -> Seasons {
  // allow(slow-guard): there are only twelve months.
  seasons.map(season => Season(season.sorted())).sorted_by(season => season[0])
}

pub proof fn month_has_one_season(seasons: Seasons, month: Month) {
  claim any season in seasons { season.has(month) }
  claim every later in 0..seasons.size {
    every earlier in 0..later {
      not (seasons[earlier].has(month) and seasons[later].has(month))
    }
  }

  prove calendar.months[month - 1] == month
  prove seasons.count(season => season.has(month)) == 1
}
