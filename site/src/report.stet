// What the panel says of one year's account, in her world and in the wild.
import fields
import ./rules/butterfly { Cause }
import ./rules/ledger { Account, Ledger }

// What the viewer has chosen to see. The year may since have become too old to be kept.
pub data Lookup { year: Int, cause: Cause? = none }

pub data Row { title: Text, yours: Int, wild: Int, cause: Cause? = none }
pub Row is fields.Fields

// She can step from `oldest_year` to `this_year`.
pub data Report { year: Int, oldest_year: Int, this_year: Int, rows: List<Row> }

pub fn Report.of(her_ledger: Ledger, wild_ledger: Ledger, lookup: Lookup) -> Report {
  (yours, wild) = (her_ledger.account_of(lookup.year), wild_ledger.account_of(lookup.year))
  this_year = her_ledger.this_year.year
  arrivals = [
    Row { title: "Alive at the start", yours: yours.at_start, wild: wild.at_start },
    Row { title: "Founders", yours: yours.founders, wild: wild.founders },
    Row { title: "Eggs laid", yours: yours.eggs, wild: wild.eggs },
    Row { title: "of those, in gardens", yours: yours.garden_eggs, wild: wild.garden_eggs },
  ]
  deaths = Cause.all.map(cause => {
    Row {
      title: title_of(cause),
      yours: yours.toll(cause).total,
      wild: wild.toll(cause).total,
      cause,
    }
  })

  ending = if yours.year == this_year { "Alive now" } else { "Alive at the end" }
  Report {
    year: yours.year,
    oldest_year: this_year - her_ledger.past.size,
    this_year,
    rows: arrivals + deaths + [Row { title: ending, yours: yours.alive(), wild: wild.alive() }],
  }
}

table title_of(cause: Cause) -> Str {
  :frost     => "Frost"
  :no_leaves => "No leaves"
  :predators => "Predators"
  :hunger    => "Hunger"
  :old_age   => "Old age"
}
