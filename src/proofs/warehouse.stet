part of warehouse

import ../chronology

// Staff may make any of a list's moves, in any order, and report some of them twice. Every report
// is accepted, and the items end up where the list said. The result is a Layout, so every shelf is
// within its limits after each one.
pub fn any_listed_moves_can_be_made(
  take house: Warehouse,
  tonight: Date,
  payback_days: Days,
  most: MoveCount,
  made: [Int],
  date: Date,
) -> ProofOnly<Bool> {
  proved require tonight <= date and not is_later(house.history.last_day, date)
  proved require every proposal in house.proposals { not is_later(proposal.listed_on, date) }

  claim succeeds and result

  plan = house.propose(tonight, payback_days, most)
  spec listed = house
  prove every at, number in plan.numbers { house.is_ready(number, date) } by {
    if house.steps_of(number) != plan.choices[at].steps {
      layout.fits_in_reverse(house.layout, house.steps_of(number))
    }
  }

  prove every number in plan.numbers {
    every other in plan.numbers {
      number == other or are_apart(listed.steps_of(number), listed.steps_of(other))
    }
  }

  for at, number in made {
    invariant keeps_numbers(listed.proposals, house.proposals)
    invariant every each in plan.numbers {
      if made[..at].has(each) {
        house.is_made(each) and house.has_arrived(listed.steps_of(each))
      } else {
        house.is_ready(each, date)
      }
    }

    if plan.numbers.has(number) { _ = house.confirm(number, date) }
  }

  proof_only(
    every at,
    choice in plan.choices {
      every step in choice.steps {
        house.layout.items.get(step.item)?.home
          == if made.has(plan.numbers[at]) { step.to } else { step.from }
      }
    },
  )
}

// Whichever of a list's moves are made, no pinned item leaves its shelf, and an item that was where
// it belongs doesn't end up on a closed shelf or in the wrong zone.
pub fn following_a_list_misplaces_nothing(
  take house: Warehouse,
  tonight: Date,
  payback_days: Days,
  most: MoveCount,
  made: [Int],
  date: Date,
) -> ProofOnly<Bool> {
  claim if succeeds { result }

  spec before = house.layout
  plan = house.propose(tonight, payback_days, most)
  spec listed = house
  prove every number in plan.numbers {
    every step in listed.steps_of(number) { before.allows(step) }
  }

  for number in made {
    invariant keeps_numbers(listed.proposals, house.proposals)
    invariant identical(house.layout.shelves, before.shelves)
    invariant is_no_worse(before, house.layout)

    if plan.numbers.has(number) { _ = house.confirm(number, date) }
  }

  proof_only(is_no_worse(before, house.layout))
}

spec fn is_no_worse(before: Layout, after: Layout) -> Bool {
  every name, item in after.items {
    before.items.get(name) is some(known)
      and item.zones == known.zones
      and (item.home == known.home or (not known.is_pinned and after.welcomes(item.home, item)))
  }
}

// Staff who have turned a move down aren't asked for any part of it before the date that they were
// told, even after a setup that shortens the rest, or retires its items and adds them again.
pub fn a_declined_move_stays_away(
  take house: Warehouse,
  number: Int,
  date: Date,
  setups: [(Site, Map<Name, Shelf>, Map<Name, Item>)],
  tonight: Date,
  payback_days: Days,
  most: MoveCount,
) -> ProofOnly<Bool> {
  claim if succeeds { result }

  until = house.decline(number, date)
  spec declined = house
  for (site, shelves, items) in setups {
    // Every method of a Warehouse keeps these, so the same goes for any other command.
    invariant keeps_numbers(declined.proposals, house.proposals)
      and keeps_declines(declined.proposals, house.proposals)

    house.restock(site, shelves, items)
  }

  plan = house.propose(tonight, payback_days, most)
  proof_only(
    tonight >= until or every choice in plan.choices {
      every step in choice.steps {
        every refused in declined.steps_of(number) {
          step.item != refused.item or step.to != refused.to
        }
      }
    }
  )
}
