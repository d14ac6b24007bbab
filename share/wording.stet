// How months are written, on the page and in the server's messages.
import time { YearMonth }

const month_names: List<Text> = [
  "January", "February", "March", "April", "May", "June",
  "July", "August", "September", "October", "November", "December",
]

pub fn month_name(month: YearMonth) -> Text { "{month_names[month.month - 1]} {month.year}" }

expect month_name(YearMonth { year: 2026, month: 12 }) == "December 2026"
