// How a group has changed between two months. That only takes the figures that are shown for each.
import locale
import ../../share/wages { Taka }
import ./figures { taka }

pub data Figures { head_count: Int, total: Taka }
pub type Percent = Decimal(1)

// Each is negative if it went down.
pub data Changes { head_count: Int, total: Taka, average: Percent }

pub fn Changes.between(earlier: Figures, later: Figures) -> Changes {
  require earlier.head_count > 0 and later.head_count > 0 and earlier.total > 0
  claim earlier.head_count + result.head_count == later.head_count
  claim earlier.total.units + result.total.units == later.total.units

  // The average has changed by `rise / base` of the earlier one. That's within half a tenth of a
  // percent of the result, and a half goes away from zero.
  spec base = earlier.total.units * later.head_count
  spec rise = later.total.units * earlier.head_count - base
  spec excess = 2000 * rise - 2 * result.average.units * base
  claim if rise < 0 { -base < excess <= base } else { -base <= excess < base }

  // A cut never looks like a rise, nor a rise like a cut.
  claim if result.average > 0 { rise > 0 }
  claim if result.average < 0 { rise < 0 }

  // These are the averages times both head counts, so nothing is rounded until the end. In a large
  // factory, the sums below don't fit an Int.
  before = i128(earlier.total.units) * later.head_count
  after = i128(later.total.units) * earlier.head_count
  gap = if after < before { before - after } else { after - before }
  tenths = Int((gap * 2000 + before) / (before * 2))
  Changes {
    head_count: later.head_count - earlier.head_count,
    total: later.total - earlier.total,
    average: Percent.units(if after < before { -tenths } else { tenths }),
  }
}

pub fn Changes.head_count_words(self) -> Text {
  worded(@head_count, @head_count.abs().with_commas())
}

pub fn Changes.total_words(self) -> Text { worded(@total.units, taka(@total.abs())) }

pub fn Changes.average_words(self) -> Text {
  worded(@average.units, "{locale.number(@average.abs(), decimals: 1)}%")
}

fn worded(change: Int, size: Str) -> Text {
  if change > 0 { "Up {size}" } else if change < 0 { "Down {size}" } else { "No change" }
}
