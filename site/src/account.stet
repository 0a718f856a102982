// What the viewer has chosen in the year's account. It's kept while a traced butterfly hides it.
import ./report { Lookup, Report }
import ./rules/butterfly { Cause }

// It's none while the account is closed.
pub var lookup: Lookup? = none

pub fn toggle(this_year: Int) {
  @lookup = if @lookup is none { Lookup { year: this_year } } else { none }
}

pub fn step(years: Int, shown: Report) {
  if edit @lookup is some(chosen) { chosen.step(years, shown) }
}

// Choosing the same cause again clears it.
pub fn choose(cause: Cause) {
  if edit @lookup is some(chosen) {
    chosen.cause = if chosen.cause == cause { none } else { cause }
  }
}
