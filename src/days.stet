// Days of the calendar. Unlike a time.Date, a Day can be after 9999-12-31. No file can name such a
// day, but one can be counted on from a day that a file names.
import time

// `number` counts from 1970-01-01.
pub data Day { number: Int }

pub Day is Ordered

pub fn Day.read(text: Str) -> Day? { Day { number: (try time.Date.read(text)).day_number() } }

pub fn Day.plus(self, days: Int) -> Day { Day { number: @number + days } }

// The calendar repeats itself after this many days.
const days_in_400_years = 146_097

pub Day is Shown {
  fn text(self) -> Text {
    date = time.Date.from_day_number(@number.floor_mod(days_in_400_years))
    year = date.year + 400 * @number.floor_div(days_in_400_years)
    "{year.zero_pad(4)}-{date.month.zero_pad(2)}-{date.day.zero_pad(2)}"
  }
}
