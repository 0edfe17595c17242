// What a piece of marked work is worth, once its lateness and the late days spent on it are known.
import ./lateness { Days }

pub type Hundredths = Decimal(2)

// A mark out of 100, or a number of those marks that is lost.
pub type Mark = Hundredths where 0 <= it <= 100

// A project's share of the year, in percent.
pub type Weight = Hundredths where 0 <= it <= 100

// Marks for the year. Six places hold any mark times any weight, so nothing is ever rounded.
pub type Total = Decimal(6)

// The marks that are lost for the first late day, the second and so on. The last one repeats.
pub type Penalties = List<Mark> where 1 <= it.size <= 100

pub data Marked { weight: Weight, mark: Mark, penalties: Penalties, days_late: Days }

// The hundredths of a mark that are lost for this many late days.
pub spec fn penalty_for(penalties: Penalties, days: Int) -> Int {
  decreases days
  claim result >= 0

  if days <= 0 { return 0 }
  penalty_for(penalties, days - 1) + penalties[min(days, penalties.size) - 1].units
}

// The hundredths of a mark that are left if `spent` of the late days are free of penalty.
pub spec fn mark_left(work: Marked, spent: Int) -> Int {
  max(work.mark.units - penalty_for(work.penalties, work.days_late - spent), 0)
}

// What the work then adds to the year's total, in millionths of a mark.
pub spec fn worth(work: Marked, spent: Int) -> Int { work.weight.units * mark_left(work, spent) }

fn penalty(penalties: Penalties, days: Days) -> Int {
  claim result == penalty_for(penalties, days)

  listed = min(days, penalties.size)
  var lost = 0
  for day in 0..listed { lost += penalties[day].units }

  proof last_penalty_repeats(penalties, days)
  lost + (days - listed) * penalties[penalties.size - 1].units
}

proof fn last_penalty_repeats(penalties: Penalties, days: Int) {
  decreases days
  claim if days >= penalties.size {
    penalty_for(penalties, days)
      == penalty_for(penalties, penalties.size)
        + (days - penalties.size) * penalties[penalties.size - 1].units
  }

  if days > penalties.size { last_penalty_repeats(penalties, days - 1) }
}

pub fn Marked.final_mark(self, spent: Int) -> Mark {
  require 0 <= spent <= @days_late
  claim result.units == mark_left(self, spent)

  // Lateness never adds marks, and work that's fully covered loses none.
  claim result <= @mark
  claim if spent == @days_late { result == @mark }

  Hundredths.units(max(@mark.units - penalty(@penalties, @days_late - spent), 0))
}

pub fn Marked.contribution(self, spent: Int) -> Total {
  require 0 <= spent <= @days_late
  claim result.units == worth(self, spent)

  Total.units(@weight.units * @final_mark(spent).units)
}
