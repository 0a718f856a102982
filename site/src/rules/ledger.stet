// Each year's account of who came and who died. The world writes it, and never reads it.
import ./butterfly { Butterfly, Cause }
import ./map { Cell }

// The deaths from one cause. `worst` is the most in any one patch.
pub type Toll {
  pub readonly by_patch: Map<Cell, Int> = Map(),
  pub readonly total: Int = 0,
  pub readonly worst: Int = 0,
}
  claim @total == @by_patch.values().sum()
  claim every _, count in @by_patch { 1 <= count <= @worst }
  claim @worst == 0 or any _, count in @by_patch { count == @worst }

pub spec fn Toll.at(self, cell: Cell) -> Int { @by_patch.get(cell) else 0 }

fn Toll.add(edit self, cell: Cell) {
  count = (@by_patch.get(cell) else 0) + 1
  @by_patch[cell] = count
  @total += 1
  @worst = max(@worst, count)
}

// Every stage counts. `garden_eggs` are among the `eggs`.
pub type Account {
  pub readonly year: Int,
  pub readonly at_start: Int,
  pub readonly founders: Int = 0,
  pub readonly eggs: Int = 0,
  pub readonly garden_eggs: Int = 0,
  tolls: [Toll; 5] = [Toll {}; 5],
}

pub fn Account.toll(self, cause: Cause) -> read Toll { @tolls[Int(cause)] }

fn Account.deaths(self) -> Int { Cause.all.sum(cause => @toll(cause).total) }

// Those who are alive at the end of the year, or now. World claims that it has just this many.
pub fn Account.alive(self) -> Int { @at_start + @founders + @eggs - @deaths() }

pub const most_past_years = 9

// `past` runs from the oldest year to last year.
pub type Ledger { pub readonly past: List<Account> = [], pub readonly this_year: Account }
  claim @past.size == min(@this_year.year - 1, most_past_years)
  claim every k, account in @past { account.year == @this_year.year - @past.size + k }
  // Each year starts with those whom the last one left.
  claim every k in 1..@past.size { @past[k].at_start == @past[k - 1].alive() }
  claim @this_year.at_start == (@past.last()?.alive() else 0)
  claim every method except [turn_the_year] { identical(@past, old @past) }

pub fn Ledger.new() -> Ledger { Ledger { this_year: Account { year: 1, at_start: 0 } } }

pub fn Ledger.turn_the_year(edit self) {
  claim identical(@this_year, Account {
    year: old @this_year.year + 1,
    at_start: old @this_year.alive(),
  })

  claim identical(@past[@past.size - 1], old @this_year)
  claim every back in 2..=@past.size {
    identical(@past[@past.size - back], (old @past)[old @past.size - back + 1])
  }

  next = Account { year: @this_year.year + 1, at_start: @this_year.alive() }
  @past.push(replace(edit @this_year, next))
  if @past.size > most_past_years { _ = @past.remove(0) }
}

pub fn Ledger.add_founder(edit self) { @this_year.founders += 1 }

pub fn Ledger.add_egg(edit self, egg: Butterfly) {
  @this_year.eggs += 1
  if egg.lineage.is_from_garden { @this_year.garden_eggs += 1 }
}

pub fn Ledger.add_death(edit self, cause: Cause, cell: Cell) {
  @this_year.tolls[Int(cause)].add(cell)
}

// That year's account, or the nearest that's kept.
pub fn Ledger.account_of(self, year: Int) -> read Account {
  claim result.year == year.clamp(max(@this_year.year - 9, 1), @this_year.year)

  if year >= @this_year.year or @past.is_empty() { return @this_year }
  @past[max(year - @past[0].year, 0)]
}
