// What's known about a worker. A form shows the message that follows each `where`.
import fields
import time { YearMonth }

pub type Taka = Decimal(2)

// A pay of nothing is left out, since a total of nothing would show what everyone in it was paid.
pub type Pay = Taka where 0 < it <= 10_000_000, "Enter pay of more than 0, up to 10,000,000 taka."

// A card number identifies a worker from one month to the next.
pub type Card = Text
  where is_card(it.trim()), "Enter a card number of up to 20 English letters, digits or dashes."

pub type WorkerName = Text
  where not it.is_blank() and it.char_count() <= 100, "Enter a name of up to 100 characters."

pub type Line = Text
  where not it.is_blank() and it.char_count() <= 30, "Enter a line of up to 30 characters."

// The wage board has had at most seven grades for garment workers.
pub const last_grade = 7
pub type Grade = Int where 1 <= it <= last_grade, "Enter a grade from 1 to 7."

pub data Worker { card: Card, name: WorkerName, line: Line, grade: Grade, pay: Pay }
pub Worker is fields.Fields

// The least that a worker in this grade may be paid, until the grade's next minimum starts.
pub data Minimum { grade: Grade, first_month: YearMonth, amount: Pay }
pub Minimum is fields.Fields

fn is_card(text: Str) -> Bool {
  1 <= text.size <= 20 and text.bytes.all(c => c is 'a'..='z' | 'A'..='Z' | '0'..='9' | '-')
}

expect Card.of(" kn-0042 ") is not none
expect Card.of(each("", " ", "4 2", "৪২", "123456789012345678901")) is none
expect Pay.of(0) is none
