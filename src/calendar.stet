import json { Json }
import sql { Row }

pub type Year = Int where 0 <= it <= 9_999

// It includes both ends.
pub data Years { first: Year, last: Year } where first <= last, "can't end before it begins"
pub Years is Json

pub Years is Row {
  first as "first_year"
  last as "last_year"
}
