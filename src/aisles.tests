fn map_with(take cross_aisles_m: CrossAisles) -> AisleMap {
  AisleMap { aisles_m: Map(), cross_aisles_m, desk: spot(0, 0) }
}

fn spot(across_m: Coordinate, along_m: Coordinate) -> Spot { Spot { across_m, along_m } }

test "a walk within one aisle is straight" {
  expect map_with([0]).distance(spot(3, 12), spot(3, 4.5)) == 7.5
}

test "a walk to another aisle goes round the nearer end" {
  map = map_with([20, 0])
  expect map.distance(spot(0, 2), spot(3, 5)) == 10
  expect map.distance(spot(0, 18), spot(3, 15)) == 10
  expect map_with([0]).distance(spot(0, 18), spot(3, 15)) == 36
}

test "a middle cross aisle is a short cut" {
  expect map_with([0, 10, 20]).distance(spot(0, 9), spot(6, 12)) == 9
}

test "a walk is as long either way, and a detour never shortens it" (
  crossings: CrossAisles,
  a: Spot,
  b: Spot,
  detour: Spot,
) {
  map = map_with(crossings)
  expect map.distance(a, b) == map.distance(b, a)
  expect (map.distance(a, b) == 0) == (a == b)
  expect map.distance(a, b) <= map.distance(a, detour) + map.distance(detour, b)
}
