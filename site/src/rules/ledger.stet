// Each year's account of who came and who died. The world writes it, and never reads it.
import ./butterfly { Butterfly, Cause }
import ./map { Cell }

// The deaths from one cause. `worst` is the most in any one patch.
pub type Toll {
  pub readonly by_patch: Map<Cell, Int> = Map(),
  pub readonly total: Int = 0,
  pub readonly worst: Int = 0,
}
  claim @total == @by_patch.values().sum()
  claim every _, count in @by_patch { 1 <= count <= @worst }
  claim @worst == 0 or any _, count in @by_patch { count == @worst }

pub spec fn Toll.at(self, cell: Cell) -> Int { @by_patch.get(cell) else 0 }

fn Toll.add(edit self, cell: Cell) {
  claim @total == old @total + 1
  claim every other: Cell { @at(other) == (old self).at(other) + Int(other == cell) }

  count = (@by_patch.get(cell) else 0) + 1
  @by_patch[cell] = count
  @total += 1
  @worst = max(@worst, count)
}

// Every stage counts. `garden_eggs` are among the `eggs`, and `alive` is at the year's end, or now.
pub type Account {
  pub readonly year: Int,
  pub readonly at_start: Int,
  pub readonly founders: Int = 0,
  pub readonly eggs: Int = 0,
  pub readonly garden_eggs: Int = 0,
  tolls: [Toll; 5] = [Toll {}; 5],
  pub readonly alive: Int,
}
  claim @at_start + @founders + @eggs - @tolls.sum(toll => toll.total) == @alive

pub fn Account.toll(self, cause: Cause) -> read Toll { @tolls[Int(cause)] }

const most_past_years = 9

// `past` runs from the oldest year to last year.
pub type Ledger { pub readonly past: List<Account> = [], pub readonly this_year: Account }
  claim @past.size == min(@this_year.year - 1, 9)
  claim every k, account in @past { account.year == @this_year.year - @past.size + k }
  // Each year starts with those whom the last one left.
  claim every k in 1..@past.size { @past[k].at_start == @past[k - 1].alive }
  claim @this_year.at_start == (@past.last()?.alive else 0)
  claim every method except [turn_the_year] { identical(@past, old @past) }

pub fn Ledger.new() -> Ledger {
  Ledger { this_year: Account { year: 1, at_start: 0, alive: 0 } }
}

pub fn Ledger.turn_the_year(edit self) {
  claim @this_year.year == old @this_year.year + 1 and @this_year.alive == old @this_year.alive
  claim @this_year.founders == 0 and @this_year.eggs == 0 and @this_year.garden_eggs == 0
  claim identical(@past[@past.size - 1], old @this_year)
  claim every back in 2..=@past.size {
    identical(@past[@past.size - back], (old @past)[old @past.size - back + 1])
  }

  next = Account { year: @this_year.year + 1, at_start: @this_year.alive, alive: @this_year.alive }
  @past.push(replace(edit @this_year, next))
  if @past.size > most_past_years { _ = @past.remove(0) }
}

// A newcomer with no mother is a founder, and any other is an egg.
pub fn Ledger.add_newcomer(edit self, one: Butterfly) {
  spec before = old @this_year
  claim @this_year.year == before.year and @this_year.alive == before.alive + 1
  claim @this_year.founders == before.founders + Int(one.mother_id is none)
  claim @this_year.eggs == before.eggs + Int(one.mother_id is not none)
  claim @this_year.garden_eggs == before.garden_eggs + Int(one.lineage.is_from_garden)
  claim identical(@this_year.tolls, before.tolls)

  edit account = @this_year
  if one.mother_id is none { account.founders += 1 } else { account.eggs += 1 }
  if one.lineage.is_from_garden { account.garden_eggs += 1 }
  account.alive += 1
}

// Each of these who's dead is counted once, under her own cause and in the patch where she is.
pub fn Ledger.add_the_dead(edit self, butterflies: [Butterfly]) {
  spec before = old @this_year
  claim @this_year.alive == before.alive - butterflies.count(one => not one.is_alive())
  claim (@this_year.year, @this_year.founders, @this_year.eggs, @this_year.garden_eggs)
    == (before.year, before.founders, before.eggs, before.garden_eggs)
  claim every cause: Cause {
    every cell: Cell {
      @this_year.toll(cause).at(cell)
        == before.toll(cause).at(cell)
          + butterflies.count(one => one.body.died_of == cause and one.position().cell() == cell)
    }
  }

  for one in butterflies {
    cause = one.body.died_of else continue
    @this_year.tolls[Int(cause)].add(one.position().cell())
    @this_year.alive -= 1
  }
}

// That year's account, or the nearest that's kept.
pub fn Ledger.account_of(self, year: Int) -> read Account {
  claim result.year == year.clamp(max(@this_year.year - 9, 1), @this_year.year)

  if year >= @this_year.year or @past.is_empty() { return @this_year }
  @past[max(year - @past[0].year, 0)]
}
