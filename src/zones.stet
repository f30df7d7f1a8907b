// Catches a misspelled zone at setup, which would otherwise leave its items with no shelf to go to.
import ./layout { Layout }
import ./units { Name, Zone }

// An item has a zone that no shelf has, which is most likely misspelled.
pub data EmptyZone { item: Name, zone: Zone }

pub fn EmptyZone.message(self) -> Text { "{@item} has the zone {@zone}, but no shelf does" }

pub spec fn has_every_zone(layout: Layout) -> Bool {
  every _, item in layout.items {
    every zone in item.zones {
      any _, shelf in layout.shelves { shelf.zone == zone }
    }
  }
}

pub fn check_zones(layout: Layout) {
  claim succeeds == has_every_zone(layout)

  zones = Set.of(layout.shelves.map((_, shelf) => shelf.zone))
  for name, item in layout.items {
    for zone in item.zones {
      if not zones.has(zone) { fail EmptyZone { item: name, zone } }
    }
  }
}
