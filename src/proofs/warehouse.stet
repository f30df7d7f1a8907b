part of warehouse

// Staff may make any of a list's moves, in any order, and report some of them twice. Every report
// is accepted, and the items end up where the list said. The result is a Layout, so every shelf is
// within its limits after each one.
pub fn any_listed_moves_can_be_made(
  take house: Warehouse,
  tonight: Date,
  payback_days: Days,
  most: MoveCount,
  made: [Int],
  date: Date,
) -> ProofOnly<Bool> {
  proved require tonight <= date and not is_later(house.history.last_day, date)
  proved require every proposal in house.proposals { not is_later(proposal.listed_on, date) }
  claim succeeds and result

  plan = house.propose(tonight, payback_days, most)
  spec listed = house
  prove every at, number in plan.numbers { house.is_ready(number, date) } by {
    if house.steps_of(number) != plan.choices[at].steps {
      layout.fits_in_reverse(house.layout, house.steps_of(number))
    }
  }

  prove every number in plan.numbers {
    every other in plan.numbers {
      number == other or are_apart(listed.steps_of(number), listed.steps_of(other))
    }
  }

  for at, number in made {
    invariant keeps_numbers(listed.proposals, house.proposals)
    invariant every each in plan.numbers {
      if made[..at].has(each) {
        house.is_made(each) and house.has_arrived(listed.steps_of(each))
      } else {
        house.is_ready(each, date)
      }
    }

    if plan.numbers.has(number) { _ = house.confirm(number, date) }
  }

  proof_only(
    every at,
    choice in plan.choices {
      every step in choice.steps {
        house.layout.items.get(step.item)?.home
          == if made.has(plan.numbers[at]) { step.to } else { step.from }
      }
    },
  )
}
