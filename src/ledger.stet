// A cylinder's history, and how it balances. Nothing here is stored: it's worked out from the
// entries each time, so one that's recorded late or voided can't leave a total behind.
import json { Json }
import sql { Row }
import ./fields { Grams }

pub type Kind =
  | add      // A job, in which gas went from the cylinder to a machine.
  | recover  // A job, in which gas went from a machine to the cylinder.
  | check    // The cylinder was only weighed.
  | refill   // A supplier put gas in.
  | reclaim  // Gas was handed over to be reclaimed or destroyed.

pub Kind is Json
pub Kind is Row

// A job may move nothing, as when a machine turns out to have no gas left to recover.
pub fn Kind.allows(self, before_g: Grams, after_g: Grams) -> Bool {
  match self {
    :add | :reclaim => after_g <= before_g
    :recover | :refill => after_g >= before_g
    :check => after_g == before_g
  }
}

// One use of a cylinder, with what the scale read before and after it.
pub data Entry is Row {
  id: Int,
  kind: Kind,
  cylinder_id: Int,
  machine_id: Int?,
  before_g: Grams,
  after_g: Grams,
  done_at: Moment,
  recorded_by: Int,
  recorded_at: Moment,
  corrects_id: Int? = none,  // The job that it replaced.
  original_id: Int? = none,  // The first in that line of replacements.
} where kind.allows(before_g, after_g)

pub Entry is Json { skip original_id }

// Entries with the same `done_at` count in the order of this.
pub fn Entry.place(self) -> Int { @original_id else @id }

pub fn Entry.moved_g(self) -> Grams {
  claim result == @before_g - @after_g or result == @after_g - @before_g

  (@after_g - @before_g).abs()
}

// How a cylinder's weight changed while nobody was using it.
pub data Gap is Json { vanished_g: Grams, appeared_g: Grams }

fn gap_between(left_at_g: Grams, found_at_g: Grams) -> Gap {
  Gap { vanished_g: max(left_at_g - found_at_g, 0), appeared_g: max(found_at_g - left_at_g, 0) }
}

// Gains and losses are kept apart, so that one can't hide the other.
pub data Balance is Json {
  opening_g: Grams,
  recovered_g: Int = 0,
  refilled_g: Int = 0,
  appeared_g: Int = 0,
  added_g: Int = 0,
  reclaimed_g: Int = 0,
  vanished_g: Int = 0,
  closing_g: Grams,
}

// `gaps` has the gap that came before each entry.
pub data Statement { balance: Balance, gaps: List<Gap> }

spec fn adds_up(balance: Balance) -> Bool {
  balance.opening_g + balance.recovered_g + balance.refilled_g + balance.appeared_g
    == balance.closing_g + balance.added_g + balance.reclaimed_g + balance.vanished_g
}

// What the scale last read, once the first `count` entries were done.
spec fn weight_after(opening_g: Int, entries: [Entry], count: Int) -> Int {
  if 0 < count <= entries.size { entries[count - 1].after_g } else { opening_g }
}

spec fn gain(entries: [Entry], kind: Kind) -> Int {
  entries.sum(entry => if entry.kind == kind { entry.after_g - entry.before_g } else { 0 })
}

spec fn totals_match(balance: Balance, entries: [Entry], gaps: [Gap]) -> Bool {
  balance.recovered_g == gain(entries, :recover)
    and balance.refilled_g == gain(entries, :refill)
    and balance.added_g == -gain(entries, :add)
    and balance.reclaimed_g == -gain(entries, :reclaim)
    and balance.vanished_g == gaps.sum(gap => gap.vanished_g)
    and balance.appeared_g == gaps.sum(gap => gap.appeared_g)
}

spec fn shows_every_gap(gaps: [Gap], opening_g: Int, entries: [Entry]) -> Bool {
  gaps.size <= entries.size and every at in 0..gaps.size {
    gaps[at].vanished_g == max(weight_after(opening_g, entries, at) - entries[at].before_g, 0)
      and gaps[at].appeared_g == max(entries[at].before_g - weight_after(opening_g, entries, at), 0)
  }
}

// `entries` are one cylinder's, in the order in which they were done.
pub fn statement(opening_g: Grams, entries: [Entry]) -> Statement {
  claim adds_up(result.balance)
  claim result.balance.opening_g == opening_g
  claim result.balance.closing_g == weight_after(opening_g, entries, entries.size)
  claim totals_match(result.balance, entries, result.gaps)
  claim result.gaps.size == entries.size and shows_every_gap(result.gaps, opening_g, entries)

  var balance = Balance { opening_g, closing_g: opening_g }, gaps = List<Gap>()
  for entry in entries {
    gap = gap_between(balance.closing_g, entry.before_g)
    balance.vanished_g += gap.vanished_g
    balance.appeared_g += gap.appeared_g
    gaps.push(gap)

    match entry.kind {
      :add => balance.added_g += entry.moved_g()
      :recover => balance.recovered_g += entry.moved_g()
      :refill => balance.refilled_g += entry.moved_g()
      :reclaim => balance.reclaimed_g += entry.moved_g()
      :check => {}
    }

    balance.closing_g = entry.after_g
  }

  Statement { balance, gaps }
}
