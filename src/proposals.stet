// The record of every move that was ever listed: its number, and whether it's made or declined.
//
// A move's number is its position in the record, counted from 1, so that a number from an old sheet
// can't be taken for one of tonight's. No other module turns one into the other.
import time { Date }
import ./chronology { TooEarly, is_later }
import ./layout { Step }
import ./restrictions { DeclinedShelves, is_declined }
import ./site { Days }
import ./units { Name }

pub data Proposal {
  steps: List<Step>,
  is_made: Bool = false,
  listed_on: Date? = none,       // The latest list that had it. Older data files don't say.
  declined_until: Date? = none,  // No list before this date sends an item where a step does.
}

pub data UnknownMove {}
pub data AlreadyMade {}

fn number_at(position: Size) -> Int { position + 1 }

pub fn numbered(proposals: [Proposal], number: Int) -> edit Proposal? {
  if 1 <= number <= proposals.size { proposals[number - 1] } else { none }
}

// Records that a move is on tonight's list, and returns its number. One that's listed again keeps
// the number that it had.
pub fn add_to_list(edit proposals: List<Proposal>, steps: [Step], today: Date) -> Int {
  claim is_listed(proposals, result, steps, today)
  claim every proposal in proposals {
    proposal.listed_on == today
      or (old proposals).any(known => known.listed_on == proposal.listed_on)
  }

  waiting = proposals.find_where(proposal => {
    not proposal.is_made and (proposal.steps == steps or proposal.steps.reversed() == steps)
  })

  if waiting is some(at) {
    if not is_later(proposals[at].listed_on, today) { proposals[at].listed_on = today }
    return number_at(at)
  }

  proposals.push(Proposal { steps: copy steps, listed_on: today })
  proposals.size
}

// Returns the last list's moves that aren't made yet. If that list isn't known, any move may be on
// it.
pub fn still_listed(proposals: [Proposal], last_list: List<Int>?) -> List<Proposal> {
  claim every move: Proposal {
    result.has(move) == is_still_listed(proposals, last_list, move)
  }

  var moves = List<Proposal>()
  for at, proposal in proposals {
    is_older = last_list is some(numbers) and not numbers.has(number_at(at))
    if not proposal.is_made and not is_older { moves.push(proposal) }
  }

  moves
}

// Staff can't have made a move or turned it down before they were asked.
pub fn Proposal.check_listed_by(self, date: Date) {
  if @listed_on is some(listed) and date < listed { fail TooEarly.listed(listed) }
}

// Returns the date from which the move may return.
pub fn Proposal.decline(edit self, today: Date, rest_days: Days) -> Date {
  if @is_made { fail AlreadyMade {} }
  @check_listed_by(today)

  var until = today.plus_days(rest_days) else panic("today is long before the year 9999")
  if @declined_until is some(known) and known > until { until = known }
  @declined_until = until
  until
}

pub fn Proposal.is_declined_on(self, date: Date) -> Bool { is_later(@declined_until, date) }

// Returns the shelves that each item mustn't be sent to by a list of this date.
pub fn declined_on(proposals: [Proposal], date: Date) -> DeclinedShelves {
  claim every item: Name {
    every shelf: Name {
      is_declined(result, item, shelf) == is_barred(proposals, item, shelf, date)
    }
  }

  var declined: DeclinedShelves = Map()
  for at, proposal in proposals {
    invariant every item: Name {
      every shelf: Name {
        is_declined(declined, item, shelf) == is_barred(proposals[..at], item, shelf, date)
      }
    }

    if not proposal.is_declined_on(date) { continue }
    for done, step in proposal.steps {
      invariant every item: Name {
        every shelf: Name {
          is_declined(declined, item, shelf)
            == (is_barred(proposals[..at], item, shelf, date)
              or any other in proposal.steps[..done] { other.item == item and other.to == shelf })
        }
      }

      declined.get_or_insert(step.item, Set()).add(step.to)
    }
  }

  declined
}

// Claims find a move by this, so that they don't share a slip with `numbered`.
pub spec fn move_of(proposals: [Proposal], number: Int) -> Proposal? { proposals.get(number - 1) }

// Either half of a swap may come first.
pub spec fn is_listed(proposals: [Proposal], number: Int, steps: [Step], date: Date) -> Bool {
  move_of(proposals, number) is some(proposal)
    and not proposal.is_made
    and (proposal.steps == steps or proposal.steps.reversed() == steps)
    and proposal.listed_on is some(latest)
    and latest >= date
}

pub spec fn is_still_listed(proposals: [Proposal], last_list: List<Int>?, move: Proposal) -> Bool {
  not move.is_made and any at, proposal in proposals {
    proposal == move and if last_list is some(numbers) { numbers.has(at + 1) }
  }
}

// A move that would have taken the item to this shelf is declined until after this date.
pub spec fn is_barred(proposals: [Proposal], item: Name, shelf: Name, date: Date) -> Bool {
  any proposal in proposals {
    proposal.declined_until is some(until)
      and date < until
      and any step in proposal.steps { step.item == item and step.to == shelf }
  }
}

pub spec fn keeps_numbers(before: [Proposal], after: [Proposal]) -> Bool {
  after.size >= before.size and every at, proposal in before {
    after[at].steps == proposal.steps
      and (after[at].is_made or not proposal.is_made)
      and if proposal.listed_on is some(then) { after[at].listed_on is some(now) and now >= then }
  }
}

pub spec fn keeps_declines(before: [Proposal], after: [Proposal]) -> Bool {
  after.size >= before.size and every at, proposal in before {
    if proposal.declined_until is some(then) {
      after[at].declined_until is some(now) and now >= then
    }
  }
}

pub spec fn changes_only(number: Int, before: [Proposal], after: [Proposal]) -> Bool {
  after.size == before.size
    and every at, proposal in before { at + 1 == number or after[at] == proposal }
}
