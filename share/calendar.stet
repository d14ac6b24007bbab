// The factory's months, for the page and the server.
import time { YearMonth }

const month_names: List<Text> = [
  "January", "February", "March", "April", "May", "June",
  "July", "August", "September", "October", "November", "December",
]

pub fn month_name(month: YearMonth) -> Text { "{month_names[month.month - 1]} {month.year}" }

expect month_name(YearMonth { year: 2026, month: 12 }) == "December 2026"

// Bangladesh is six hours ahead of UTC all year.
pub fn factory_month(now: Moment) -> YearMonth {
  today = time.date(now + 6h)
  YearMonth { year: today.year, month: today.month }
}

expect time.parse("2027-01-31T17:59:59Z").map(now => factory_month(now).month) == 1
expect time.parse("2027-01-31T18:00:00Z").map(now => factory_month(now).month) == 2
