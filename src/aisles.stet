// The aisle map: parallel aisles, joined by cross aisles that run the whole width of the floor.
import ./units { Coordinate, Meters, Name }

// A place to stand. `across_m` says which aisle it's in, and `along_m` how far down that aisle.
pub data Spot { across_m: Coordinate, along_m: Coordinate }

pub type CrossAisles = List<Coordinate> where it.size > 0, "must list at least one cross aisle"

pub data AisleMap {
  aisles_m: Map<Name, Coordinate>,  // How far across the floor each aisle is.
  cross_aisles_m: CrossAisles,      // How far down the aisles each cross aisle is.
  desk: Spot,                       // Where each order starts and ends.
}

// Returns the shortest walk between two spots. The only way to another aisle is by a cross aisle.
pub fn AisleMap.distance(self, from: Spot, to: Spot) -> Meters {
  if from.across_m == to.across_m { return gap(from.along_m, to.along_m) }

  var shortest = by_way_of(@cross_aisles_m[0], from, to)
  for crossing in @cross_aisles_m[1..] { shortest = min(shortest, by_way_of(crossing, from, to)) }
  shortest
}

fn by_way_of(crossing: Coordinate, from: Spot, to: Spot) -> Meters {
  gap(from.along_m, crossing) + gap(from.across_m, to.across_m) + gap(crossing, to.along_m)
}

fn gap(a: Coordinate, b: Coordinate) -> Meters {
  if a < b { b - a } else { a - b }
}
