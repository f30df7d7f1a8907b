// Finds the kit that an item has strayed from. The memory can't say: few companions are heeded, and
// when too many of them tie, their counts cancel out. So this asks the sample.
part of search

// The way past a kit's other parts, and how often it will be walked within the payback period.
data Kit { route: Route, orders: F64 }

fn kit_of(mover: Good, basis: Basis, trial: Trial) -> Kit? {
  if not is_out_of_the_way(mover, basis, trial) { return none }

  orders = trial.orders_with(mover.name)
  parts = steady_companions(mover.name, orders, basis.sample)
  kit_lines = orders.filter_map(at => lines_for_kit(basis.sample[at], parts))
  scale = mover.picks / F64(orders.size)  // From the sample to the payback period.
  if kit_lines.size < least_evidence or not is_news(mover, F64(kit_lines.sum()) * scale) {
    return none
  }

  Kit { route: Route.new(basis.layout, parts.keys()), orders: F64(kit_lines.size) * scale }
}

// Every move takes at least a new label. If the most walking that the item could save wouldn't
// repay even that, it's on the way already, and its companions aren't worth the time to count.
fn is_out_of_the_way(mover: Good, basis: Basis, trial: Trial) -> Bool {
  at_best = trial.most_walking_saved(mover.name, basis.layout.shelves[mover.item.home])
  basis.repays(at_best, basis.site.effort.relabel_seconds)
}

// Returns the items that are in these orders nearly as often as the first companion that isn't
// heeded, or more. If there are few enough to heed them all, it returns none of them.
fn steady_companions(item: Name, orders: [Size], sample: [Order]) -> Set<Name> {
  var counts = Map<Str, Int>()
  for at in orders {
    for name in sample[at] {
      if name != item { counts.increment(name) }
    }
  }

  counts.retain((_, count) => count >= least_evidence)
  usual = counts.values().sorted_by(count => -count).get(companions_heeded) else return Set()

  // A kit's parts don't tie exactly, since an order may lack a few. Three quarters is a rule of
  // thumb that keeps those, and leaves out the goods that only come along now and then.
  counts.retain((_, count) => 4 * count >= 3 * usual)
  Set.of(counts.map((name, _) => copy name))
}

// Returns how many of the order's lines are for these parts, or none if it isn't an order for the
// kit. Best sellers turn up in anything's orders, but a kit's parts are at least half of theirs.
fn lines_for_kit(order: Order, parts: Set<Name>) -> Int? {
  if order.size > 2 * parts.size { return none }  // This only saves time.
  count = order.count(name => parts.has(name))
  if order.size > 2 * count { none } else { count }
}

// A kit is no news if the companions that are heeded already account for as many lines.
fn is_news(mover: Good, kit_lines: F64) -> Bool { kit_lines > mover.pulls.sum(pull => pull.orders) }
