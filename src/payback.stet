// Decides which moves go on the list. The search only suggests them, so it can't break these rules.
import ./layout { Layout, Step, are_apart }
import ./memory { Order, OrdersPerDay }
import ./restrictions { Restrictions }
import ./site { Days, Site }
import ./units { Seconds }

pub type MoveCount = Int where it >= 1

// All that tonight's moves are judged by.
pub data Basis {
  site: Site,
  layout: Layout,
  sample: List<Order>,
  orders_per_day: OrdersPerDay,
  payback_days: Days,
  restrictions: Restrictions,
}

// A swap has two steps, and a move into free room has one.
pub data Choice { steps: List<Step>, labor: Seconds, saved_on_sample: Seconds }

// Says whether a saving on the sample, scaled up to the period's orders, covers this labor.
pub fn Basis.repays(self, saved: Seconds, labor: Seconds) -> Bool {
  claim result == covers(self, saved, labor)

  earned = i128(saved.units) * @orders_per_day.units * @payback_days
  earned > 0 and earned >= i128(labor.units) * @sample.size * 100
}

spec fn covers(basis: Basis, saved: Seconds, labor: Seconds) -> Bool {
  hundredths_of_orders = basis.orders_per_day.units * basis.payback_days
  saved.units * hundredths_of_orders > 0
    and saved.units * hundredths_of_orders >= labor.units * basis.sample.size * 100
}

// Scales a saving on the sample to a day's orders, rounding down.
pub fn Basis.daily(self, saved: Seconds) -> Seconds {
  claim if saved >= 0 and @orders_per_day >= 0 {
    result.units * @sample.size * 100 <= saved.units * @orders_per_day.units
  }

  saved.mul_div(@orders_per_day.units, @sample.size * 100, :down)
    else panic("a saving comes from a sample that isn't empty")
}

pub fn Basis.days_to_repay(self, choice: Choice) -> Int {
  // The labor is repaid by the day that's printed, and that's within the period.
  claim if choice.labor >= 0
      and covers(self, choice.saved_on_sample, choice.labor)
      and @orders_per_day > 0 {
    result <= @payback_days
      and result * choice.saved_on_sample.units * @orders_per_day.units
        >= choice.labor.units * @sample.size * 100
  }

  earned_daily = i128(choice.saved_on_sample.units) * @orders_per_day.units
  owed = i128(choice.labor.units) * @sample.size * 100
  Int((owed + earned_daily - 1) / earned_daily)
}

// Returns how much quicker the sample is picked if `steps` are made on top of the `earlier` moves.
pub fn Basis.saving(self, earlier: [Choice], steps: [Step]) -> Seconds {
  before = earlier.flat_map(choice => choice.steps)
  after = before + steps
  var saved: Seconds = 0
  for order in @sample {
    if steps.any(step => order.has(step.item)) {
      saved += @site.pick_time(@layout, before, order) - @site.pick_time(@layout, after, order)
    }
  }

  saved
}

// Takes the first `most` candidates that pass every rule.
pub fn Basis.choose(self, candidates: [List<Step>], most: MoveCount) -> List<Choice> {
  claim result.size <= most

  // Each move repays its labor by itself, and also after those above it.
  claim every at, choice in result {
    choice.labor == @site.labor(@layout, choice.steps)
      and covers(self, choice.saved_on_sample, choice.labor)
      and choice.saved_on_sample <= @saving([], choice.steps)
      and choice.saved_on_sample <= @saving(result[..at], choice.steps)
  }

  // No pinned or resting item moves, and none goes to a shelf that doesn't suit it or was declined.
  claim every choice in result {
    every step in choice.steps { @restrictions.allow(@layout, step) }
  }

  // Each move fits by itself, and no two touch the same shelf, so staff can skip any of them.
  claim every choice in result { @layout.fits(choice.steps) }
  claim every at, choice in result {
    every other in result[..at] { are_apart(other.steps, choice.steps) }
  }

  var chosen = List<Choice>()
  for steps in candidates {
    if chosen.size == most { break }
    if @judge(chosen, steps) is some(choice) { chosen.push(choice) }
  }

  chosen
}

fn Basis.judge(self, earlier: [Choice], steps: [Step]) -> Choice? {
  if earlier.any(choice => shares_a_shelf(choice.steps, steps)) { return none }
  if steps.any(step => @restrictions.forbid(@layout, step)) { return none }

  labor = @site.labor(@layout, steps)
  saved_on_sample = min(@saving([], steps), @saving(earlier, steps))
  if not @repays(saved_on_sample, labor) or not @layout.can_make(steps) { return none }
  Choice { steps: copy steps, labor, saved_on_sample }
}

fn shares_a_shelf(first: [Step], second: [Step]) -> Bool {
  first.any(
    a => second.any(b => a.from == b.from or a.from == b.to or a.to == b.from or a.to == b.to)
  )
}
