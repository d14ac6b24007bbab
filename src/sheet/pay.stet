// Reads pay as people write it in a sheet.
import unicode
import ../../share/wages { Pay, Taka }

// Commas may mark thousands or lakhs. One that could be a decimal mark, as in 12,50, is refused. So
// is an exponent, since a spreadsheet only shows 1E+04 when it has rounded the amount.
pub fn read_pay(text: Str) -> Pay? {
  if not text.bytes.all(c => c is '0'..='9' | ',' | '.') { return none }
  (whole, fraction) = text.cut('.')
  if not is_well_grouped(whole) { return none }
  if fraction is some(paisa) and (paisa.size > 2 or paisa.has(',')) { return none }
  Pay.of(try Taka.read(text.replace(",", "")))
}

fn is_well_grouped(whole: Str) -> Bool {
  sizes = whole.split(',').list().map(group => group.size)
  if sizes.size == 1 { return sizes[0] > 0 }
  not whole.starts_with("0")
    and sizes[0] is 1..=3
    and sizes[1..].all(size => size is 2..=3)
    and sizes.last() == 3
}

// Without quotes, 12,500 is two cells. A row that leaves off its last cell has room for both.
pub fn may_be_split(pay_cell: Str, next_cell: Str) -> Bool {
  (pay, next) = (unicode.trim(pay_cell), unicode.trim(next_cell))
  pay.size is 1..=2 and pay.bytes.all(c => c.is_digit()) and next.bytes.first() is some('0'..='9')
}
