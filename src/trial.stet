// Tries single moves against the sample, quickly enough to try many thousands. It gives the same
// answer as `Basis.saving`, but only looks at the legs of each route that a move changes.
import ./layout { Shelf, Step }
import ./memory { orders_by_item }
import ./payback { Basis }
import ./route { Route }
import ./site { Site }
import ./units { Name, Seconds }

pub type Trial {
  site: Site,
  shelves: Map<Name, Shelf>,
  routes: List<Route>,  // One for each order of the sample.
  orders_of: Map<Name, List<Size>>,
}

pub fn Trial.new(basis: Basis) -> Trial {
  routes = basis.sample.map(order => Route.new(basis.layout, order))
  orders_of = orders_by_item(basis.sample)
  Trial { site: basis.site, shelves: basis.layout.shelves, routes, orders_of }
}

// Returns the positions of the sample's orders that have this item, lowest first.
pub fn Trial.orders_with(self, item: Name) -> [Size] {
  if @orders_of.get(item) is some(orders) { orders } else { [] }
}

// Returns the most walking that moving this item could save, which is if its new shelf were never
// out of the way.
pub fn Trial.most_walking_saved(self, item: Name, home: Shelf) -> Seconds {
  @orders_with(item).sum(order => @routes[order].saving_from_dropping(@site, home))
}

// The steps are either one move into free room or the two halves of a swap.
pub fn Trial.saving(self, steps: [Step]) -> Seconds {
  if steps is [first, second] {
    @step_saving(first, @orders_with(second.item)) + @step_saving(second, @orders_with(first.item))
  } else {
    @step_saving(steps[0], [])
  }
}

// An order with both items of a swap still visits the same shelves, so it's among the `unchanged`.
fn Trial.step_saving(self, step: Step, unchanged: [Size]) -> Seconds {
  from = @shelves[step.from]
  to = @shelves[step.to]
  easier_reach = @site.reach_time(from.level) - @site.reach_time(to.level)
  var saved: Seconds = 0
  for order in @orders_with(step.item) {
    if unchanged.get(unchanged.partition_point(other => other < order)) == order { continue }
    saved += @routes[order].saving_from_moving(@site, from, to) + easier_reach
  }

  saved
}
