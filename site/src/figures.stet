// How amounts are shown.
import locale
import ../../share/wages { Taka }

pub fn amount(value: Taka) -> Text { locale.number(value, decimals: 2) }

pub fn taka(value: Taka) -> Text { "Tk {amount(value)}" }

pub fn average(total: Taka, head_count: Int) -> Taka {
  if head_count == 0 { 0 } else { total.div(head_count, :half_up) }
}

expect average(100, 3) == 33.33 and average(200, 3) == 66.67 and average(0, 0) == 0
