// What the panel says of one year's account, in her world and in the wild.
import fields
import ./rules/butterfly { Cause }
import ./rules/ledger { Account, Ledger }

// What the viewer has chosen to see. The year may since have become too old to be kept.
pub data Lookup { year: Int, cause: Cause? = none }

pub data Row { title: Text, yours: Int, wild: Int, cause: Cause? = none }
pub Row is fields.Fields

// She can step from `oldest_year` to `this_year`. `note` is about the chosen cause.
pub data Report { year: Int, oldest_year: Int, this_year: Int, rows: List<Row>, note: Text }

// It steps from the year that's shown, and stops at either end.
pub fn Lookup.step(edit self, years: Int, shown: Report) {
  @year = (max(@year, shown.oldest_year) + years).clamp(shown.oldest_year, shown.this_year)
}

pub fn Report.of(her_ledger: Ledger, wild_ledger: Ledger, lookup: Lookup) -> Report {
  (yours, wild) = (her_ledger.account_of(lookup.year), wild_ledger.account_of(lookup.year))
  this_year = her_ledger.this_year.year
  arrivals = [
    Row { title: "Alive at the start", yours: yours.at_start, wild: wild.at_start },
    Row { title: "Founders", yours: yours.founders, wild: wild.founders },
    Row { title: "Eggs laid", yours: yours.eggs, wild: wild.eggs },
    Row { title: "of those, in gardens", yours: yours.garden_eggs, wild: wild.garden_eggs },
  ]
  deaths = Cause.all.map(cause => {
    Row {
      title: title_of(cause),
      yours: yours.toll(cause).total,
      wild: wild.toll(cause).total,
      cause,
    }
  })

  ending = if yours.year == this_year { "Alive now" } else { "Alive at the end" }
  Report {
    year: yours.year,
    oldest_year: this_year - her_ledger.past.size,
    this_year,
    rows: arrivals + deaths + [Row { title: ending, yours: yours.alive, wild: wild.alive }],
    note: note_on(yours, lookup.cause),
  }
}

fn note_on(account: Account, chosen: Cause?) -> Text {
  cause = chosen else return "Choose a cause, and the map marks where yours died of it."
  toll = account.toll(cause)
  marked = match toll.by_patch.size {
    0 => "Nothing is marked, since none of yours died of it."
    1 => "1 patch is marked, and has {toll.worst.with_commas()}."
    else => "{toll.by_patch.size.with_commas()} patches are marked, and the worst has {toll.worst.with_commas()}."
  }

  "{marked} {advice_on(cause)}"
}

table advice_on(cause: Cause) -> Str {
  :frost     => "The Warm brush helps, by keeping off a frost."
  :no_leaves => "The Milkweed brush helps, by feeding the young."
  :predators => "The Milkweed brush helps: thick milkweed hides the young, but crowds draw more predators."
  :hunger    => "The Flowers brush helps, there and along their way."
  :old_age   => "No brush helps with old age."
}

table title_of(cause: Cause) -> Str {
  :frost     => "Frost"
  :no_leaves => "No leaves"
  :predators => "Predators"
  :hunger    => "Hunger"
  :old_age   => "Old age"
}
