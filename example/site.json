{
  "map": {
    "aisles_m": { "A": 0, "B": 4, "C": 8 },
    "cross_aisles_m": [0, 30],
    "desk": { "across_m": 0, "along_m": 0 }
  },
  "effort": {
    "walk_seconds_per_m": 1,
    "bend_seconds": 4,
    "stretch_seconds": 3,
    "relabel_seconds": 120,
    "handle_seconds_per_kg": 2,
    "cart_kg": 25
  },
  "rest_days": 28,
  "half_life_days": 28,
  "sample_size": 5000
}
