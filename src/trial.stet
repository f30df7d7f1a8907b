// Tries single moves against the sample, quickly enough to try many thousands. It gives the same
// answer as `Basis.saving`, but only looks at the legs of each route that a move changes.
import ./aisles { Spot }
import ./layout { Layout, Shelf, Step }
import ./memory { orders_by_item }
import ./payback { Basis }
import ./site { Site }
import ./units { Name, Seconds }

pub type Trial {
  site: Site,
  shelves: Map<Name, Shelf>,
  routes: List<List<Stop>>,  // One for each order of the sample, in pick-list order.
  orders_of: Map<Name, List<Size>>,
}

pub data Stop { number: Size, spot: Spot }

// Returns the stops that an order of these items makes, in pick-list order.
pub fn route_of(layout: Layout, order: [Name]) -> List<Stop> {
  stops = order.filter_map(name => {
    item = try layout.items.get(name)
    shelf = layout.shelves[item.home]
    Stop { number: shelf.stop, spot: shelf.spot }
  })

  stops.sorted_by(stop => stop.number)
}

// Returns the extra time for a route to visit this shelf too.
pub fn detour_to(site: Site, route: [Stop], shelf: Shelf) -> Seconds {
  next = route.partition_point(stop => stop.number < shelf.stop)
  detour(site, route, next - 1, shelf.spot, next)
}

pub fn Trial.new(basis: Basis) -> Trial {
  routes = basis.sample.map(order => route_of(basis.layout, order))
  orders_of = orders_by_item(basis.sample)
  Trial { site: basis.site, shelves: basis.layout.shelves, routes, orders_of }
}

// Returns the positions of the sample's orders that have this item, lowest first.
pub fn Trial.orders_with(self, item: Name) -> [Size] {
  if @orders_of.get(item) is some(orders) { orders } else { [] }
}

// Returns how much quicker the sample would be walked if this item's shelf were never out of the
// way.
pub fn Trial.detours_for(self, item: Name, home: Shelf) -> Seconds {
  @orders_with(item).sum(order => {
    route = @routes[order]
    at = route.partition_point(stop => stop.number < home.stop)
    detour(@site, route, at - 1, home.spot, at + 1)
  })
}

// The steps are either one move into free room or the two halves of a swap.
pub fn Trial.saving(self, steps: [Step]) -> Seconds {
  if steps is [first, second] {
    @step_saving(first, @orders_with(second.item)) + @step_saving(second, @orders_with(first.item))
  } else {
    @step_saving(steps[0], [])
  }
}

// An order with both items of a swap still visits the same shelves, so it's among the `unchanged`.
fn Trial.step_saving(self, step: Step, unchanged: [Size]) -> Seconds {
  from = @shelves[step.from]
  to = @shelves[step.to]
  easier_reach = @site.reach_time(from.level) - @site.reach_time(to.level)
  var saved: Seconds = 0
  for order in @orders_with(step.item) {
    if unchanged.get(unchanged.partition_point(other => other < order)) == order { continue }
    saved += @walk_saving(@routes[order], from, to) + easier_reach
  }

  saved
}

fn Trial.walk_saving(self, route: [Stop], from: Shelf, to: Shelf) -> Seconds {
  leaving = route.partition_point(stop => stop.number < from.stop)
  joining = route.partition_point(stop => stop.number < to.stop)
  before = if joining - 1 == leaving { joining - 2 } else { joining - 1 }
  after = if joining == leaving { joining + 1 } else { joining }
  detour(@site, route, leaving - 1, from.spot, leaving + 1)
    - detour(@site, route, before, to.spot, after)
}

// Returns the extra time to visit a spot between two stops. Past either end of a route is the desk.
fn detour(site: Site, route: [Stop], before: Int, spot: Spot, after: Int) -> Seconds {
  start = route.get(before)?.spot else site.map.desk
  end = route.get(after)?.spot else site.map.desk
  site.walk_time(start, spot) + site.walk_time(spot, end) - site.walk_time(start, end)
}
