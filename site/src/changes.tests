import messages

with Intl = messages.English {}

fn words(earlier_count: Int, earlier_total: Taka, later_count: Int, later_total: Taka) -> Text {
  changes = Changes.between(
    Figures { head_count: earlier_count, total: earlier_total },
    Figures { head_count: later_count, total: later_total },
  )

  [changes.head_count_words(), changes.total_words(), changes.average_words()].join(" / ")
}

test "each change is up, down or no change" {
  expect words(8, 108_400, 8, 112_400) == "No change / Up Tk 4,000.00 / Up 3.7%"
  expect words(3, 37_000, 5, 59_500) == "Up 2 / Up Tk 22,500.00 / Down 3.5%"
  expect words(5, 59_500, 3, 37_000) == "Down 2 / Down Tk 22,500.00 / Up 3.6%"
  expect words(2, 27_500, 2, 27_500) == "No change / No change / No change"
  expect words(2, 25_000, 4, 50_000) == "Up 2 / Up Tk 25,000.00 / No change"
}

test "halves go away from zero, and what rounds to nothing is no change" {
  expect words(2, 25_200, 2, 25_137) == "No change / Down Tk 63.00 / Down 0.3%"
  expect words(2, 25_200, 2, 25_263) == "No change / Up Tk 63.00 / Up 0.3%"
  expect words(2, 20_000, 2, 20_010) == "No change / Up Tk 10.00 / Up 0.1%"
  expect words(2, 20_000, 2, 19_990) == "No change / Down Tk 10.00 / Down 0.1%"
  expect words(2, 20_000, 2, 20_009.99) == "No change / Up Tk 9.99 / No change"
  expect words(2, 20_000, 2, 19_990.01) == "No change / Down Tk 9.99 / No change"
}

// The later average is shown as 10,005.00, which would be up 0.05%.
test "the averages aren't rounded first" {
  expect words(3, 30_000, 3, 30_014.99) == "No change / Up Tk 14.99 / No change"
}

test "the least and the most that a large factory can pay are compared exactly" {
  expect words(2, 0.02, 100_000, 1_000_000_000_000)
    == "Up 99,998 / Up Tk 999,999,999,999.98 / Up 99,999,999,900.0%"
  expect words(100_000, 1_000_000_000_000, 100_000, 1_000)
    == "No change / Down Tk 999,999,999,000.00 / Down 100.0%"
  expect words(100_000, 1_000_000_000_000, 100_000, 999_500_000_000.01).ends_with("/ No change")
  expect words(100_000, 1_000_000_000_000, 100_000, 999_500_000_000).ends_with("/ Down 0.1%")
}
