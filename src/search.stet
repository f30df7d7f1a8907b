// Looks for moves that are worth making. Hunches suggest a few places for each item, and the sample
// says what each of them would really save.
part kits

import parallel
import ./aisles { Spot }
import ./layout { Item, Load, Shelf, Step }
import ./memory { Memory, Order, Trace }
import ./payback { Basis }
import ./restrictions { Permit }
import ./route { Route }
import ./trial { Trial }
import ./units { Name }

// An item that's in fewer of the sample's orders may be there by luck, so it's never the reason for
// a move. It can still be moved out of another's way.
const least_evidence = 5

const companions_heeded = 6
const places_tried = 24

// The reasons to think that an item would be better off elsewhere.
type Hunch = near_the_desk | near_companions | with_its_kit(Kit)

// The layout and the memory, with shelves numbered so that the search needs no lookups by name.
type Floor { basis: read Basis, bays: List<Bay> }

data Bay { name: read Name, shelf: Shelf, load: Load = Load {}, movable: List<Good> = [] }

// `picks` and each pull's `orders` are those expected within the payback period. `item` is a copy,
// since the search is quicker with the sizes of a bay's goods side by side.
data Good { name: read Name, item: Item, permit: Permit, bay: Size, picks: F64, pulls: List<Pull> }

// Where one of an item's companions lives, and how often the two are picked together.
data Pull { spot: Spot, orders: F64 }

// A place for an item, and which of that bay's goods it would swap with, if any.
data Place { bay: Size, partner: Size?, promise: F64 }

data Candidate { steps: List<Step>, profit: F64 }

// Returns moves that would each repay their labor, with the most profitable first.
pub fn candidates(basis: Basis, memory: Memory) -> List<List<Step>> {
  floor = Floor.new(basis, memory)
  trial = Trial.new(basis)
  movers = floor.bays.flat_map(bay => {
    bay.movable.filter(good => trial.orders_with(good.name).size >= least_evidence)
  })

  var found = parallel.map(movers, mover => floor.try_places(mover, trial)).flat_map(list => list)
  found.sort_by(candidate => -candidate.profit)
  found.map(candidate => candidate.steps)
}

fn Floor.new(basis: Basis, memory: Memory) -> Floor {
  layout = basis.layout
  var bays = layout.shelves.map((name, shelf) => Bay { name, shelf })
  scale = memory.per_day(F64(basis.payback_days))
  for name, item in layout.items {
    bay = bay_of(basis, item)
    bays[bay].load = bays[bay].load.plus(item)
    permit = basis.restrictions.permit_for(name, item) else continue

    trace = memory.traces.get(name) else Trace {}
    pulls = trace.companions.first_items(companions_heeded).filter_map(companion => {
      other = try layout.items.get(companion.item)
      Pull { spot: layout.shelves[other.home].spot, orders: companion.orders * scale }
    })

    bays[bay].movable.push(Good { name, item, permit, bay, picks: trace.picks * scale, pulls })
  }

  Floor { basis, bays }
}

fn bay_of(basis: Basis, item: Item) -> Size {
  basis.layout.shelves.position(item.home) else panic("every item's home exists")
}

fn Floor.try_places(self, mover: Good, trial: Trial) -> List<Candidate> {
  basis = @basis
  var found = List<Candidate>()
  var hunches: List<Hunch> = [:near_the_desk, :near_companions]
  if kit_of(mover, basis, trial) is some(kit) { hunches.push(:with_its_kit(kit)) }
  for place in hunches.flat_map(hunch => @best_places(mover, hunch)) {
    bay = @bays[place.bay]
    var steps: List<Step> = [Step { item: mover.name, from: mover.item.home, to: bay.name }]
    if place.partner is some(partner) {
      steps.push(Step { item: bay.movable[partner].name, from: bay.name, to: mover.item.home })
    }

    saved = trial.saving(steps)
    labor = basis.site.labor(basis.layout, steps)
    if basis.repays(saved, labor) {
      profit = F64(basis.daily(saved)) * F64(basis.payback_days) - F64(labor)
      found.push(Candidate { steps, profit })
    }
  }

  found
}

// Returns the places that look best on this hunch, one for each bay, with the best first.
fn Floor.best_places(self, mover: Good, hunch: Hunch) -> List<Place> {
  var best = List<Place>()
  cost_now = @cost(mover, mover.bay, hunch)
  for bay in 0..@bays.size {
    gain = cost_now - @cost(mover, bay, hunch)
    is_outclassed = best.size == places_tried and gain <= best[places_tried - 1].promise
    if gain <= 0.0 or is_outclassed { continue }

    place = @best_place_in(bay, mover, hunch, gain) else continue
    best.insert(best.partition_point(other => other.promise >= place.promise), place)
    best.truncate(places_tried)
  }

  best
}

// Chooses among the bay's free room and each swap that fits, given what the mover gains there.
// What's forbidden is left out here, or it would crowd out the allowed places before they're tried.
fn Floor.best_place_in(self, bay: Size, mover: Good, hunch: Hunch, gain: F64) -> Place? {
  home = @bays[mover.bay]
  there = @bays[bay]
  if not mover.permit.covers(there.name, there.shelf) { return none }

  site = @basis.site
  net_gain = gain - F64(site.carry_time(mover.item, home.shelf, there.shelf))
  if there.shelf.broken_limit(there.load, mover.item) is none {
    return Place { bay, partner: none, promise: net_gain }
  }

  var best: Place? = none
  for partner, good in there.movable {
    if there.shelf.broken_limit(there.load.minus(good.item), mover.item) is not none { continue }
    if home.shelf.broken_limit(home.load.minus(mover.item), good.item) is not none { continue }
    if not good.permit.covers(home.name, home.shelf) { continue }

    loss = @cost(good, mover.bay, hunch) - @cost(good, bay, hunch)
    promise = net_gain - loss - F64(site.carry_time(good.item, there.shelf, home.shelf))
    if best is none or (best is some(other) and promise > other.promise) {
      best = Place { bay, partner, promise }
    }
  }

  best
}

// A rough guess at the seconds that an item would cost if it lived in this bay. This is the
// search's inner loop, run for every item, hunch and bay, so it's inlined to save the call.
inline fn Floor.cost(self, good: Good, bay: Size, hunch: Hunch) -> F64 {
  site = @basis.site
  shelf = @bays[bay].shelf
  walking = match hunch {
    :near_the_desk => good.picks * F64(site.walk_time(site.map.desk, shelf.spot))
    :near_companions =>
      good.pulls.sum(pull => pull.orders * F64(site.walk_time(shelf.spot, pull.spot)))

    // Any busy item may be another of the parts, and swapping with one of those gains nothing.
    :with_its_kit(kit) => min(good.picks, kit.orders) * F64(kit.route.cost_of_adding(site, shelf))
  }

  walking + good.picks * F64(site.reach_time(shelf.level))
}
