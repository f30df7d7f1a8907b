// The stops that one order makes, and how the walk changes if one is added, dropped or moved.
import ./aisles { Spot }
import ./layout { Layout, Shelf }
import ./site { Site }
import ./units { Name, Seconds }

pub type Route { stops: List<Stop> }  // In pick-list order.

data Stop { number: Size, spot: Spot }

pub fn Route.new(layout: Layout, order: [Name]) -> Route {
  stops = order.filter_map(name => {
    item = try layout.items.get(name)
    shelf = layout.shelves[item.home]
    Stop { number: shelf.stop, spot: shelf.spot }
  })

  Route { stops: stops.sorted_by(stop => stop.number) }
}

pub fn Route.cost_of_adding(self, site: Site, shelf: Shelf) -> Seconds {
  next = @place_of(shelf)
  @detour(site, next - 1, shelf.spot, next)
}

// The shelf is one of the route's stops.
pub fn Route.saving_from_dropping(self, site: Site, shelf: Shelf) -> Seconds {
  at = @place_of(shelf)
  @detour(site, at - 1, shelf.spot, at + 1)
}

// `from` is one of the route's stops.
pub fn Route.saving_from_moving(self, site: Site, from: Shelf, to: Shelf) -> Seconds {
  leaving = @place_of(from)
  joining = @place_of(to)
  before = if joining - 1 == leaving { joining - 2 } else { joining - 1 }
  after = if joining == leaving { joining + 1 } else { joining }
  @detour(site, leaving - 1, from.spot, leaving + 1) - @detour(site, before, to.spot, after)
}

// Returns how many of the stops come before this shelf.
fn Route.place_of(self, shelf: Shelf) -> Size {
  @stops.partition_point(stop => stop.number < shelf.stop)
}

// Returns the extra time to visit a spot between two stops. Past either end of a route is the desk.
fn Route.detour(self, site: Site, before: Int, spot: Spot, after: Int) -> Seconds {
  start = @stops.get(before)?.spot else site.map.desk
  end = @stops.get(after)?.spot else site.map.desk
  site.walk_time(start, spot) + site.walk_time(spot, end) - site.walk_time(start, end)
}
