// All that's kept from one night to the next, and the only ways to change it.
part proofs/warehouse

import bytes { Bytes }
import time { Date }
import ./chronology { TooEarly, check_last_moves, has_moved_since, is_later }
import ./history { History, Intake, OrderLine }
import ./layout { Item, Layout, Shelf, Step, are_apart, is_outcome }
import ./payback { Basis, Choice, MoveCount }
import ./proposals {
  Proposal, UnknownMove, add_to_list, changes_only, declined_on, is_barred, is_listed,
  is_still_listed, keeps_declines, keeps_numbers, move_of, numbered, still_listed,
}
import ./restrictions { Restrictions, has_rested }
import ./search
import ./site { Days, Site }
import ./suggest { Suggestion, Terms, calls_for }
import ./units { Name }
import ./zones { check_zones, has_every_zone }

pub type Warehouse {
  pub readonly site: Site,
  pub readonly layout: Layout,
  pub readonly history: History = History {},
  pub readonly proposals: List<Proposal> = [],  // Every move that was ever listed.

  // The numbers on the list that was printed last, whatever its date. Older data files don't say.
  pub readonly last_list: List<Int>? = none,
}
  // Learning and proposing never change the layout.
  claim every method except [confirm, record_moves, restock] { identical(@layout, old @layout) }
  // Only learning and a new half-life change what's remembered of the orders.
  claim every method except [learn, restock] { identical(@history, old @history) }
  // Whatever date is given, a rest that has begun isn't cut short.
  claim every method { keeps_rests(old @layout, @layout) }
  // A number keeps its move for good, and a move that was made is never open again.
  claim every method { keeps_numbers(old @proposals, @proposals) }
  // Only declining sets the date from which a move may return, and that's never brought forward.
  claim every method { keeps_declines(old @proposals, @proposals) }
  claim every method except [decline] {
    every at, proposal in @proposals {
      proposal.declined_until == (old @proposals).get(at)?.declined_until
    }
  }
  // Only a new list replaces the last one.
  claim every method except [propose] { @last_list == old @last_list }
  // A move waits until someone reports it.
  claim every method except [confirm, record_moves] {
    every at, proposal in old @proposals { @proposals[at].is_made == proposal.is_made }
  }

spec fn keeps_rests(before: Layout, after: Layout) -> Bool {
  every name, item in after.items {
    if before.items.get(name) is some(known) and known.moved_on is some(began) {
      item.moved_on is some(date) and date >= began
    }
  }
}

pub Warehouse is Bytes { is_saved = true }

// Tonight's list. `numbers` has the number of each of the `choices`.
pub data Plan { date: Date, basis: Basis, choices: List<Choice>, numbers: List<Int> }

pub fn Warehouse.new(take site: Site, take layout: Layout) -> Warehouse {
  Warehouse { site, layout }
}

pub spec fn Warehouse.is_made(self, number: Int) -> Bool {
  move_of(@proposals, number) is some(proposal) and proposal.is_made
}

spec fn Warehouse.steps_of(self, number: Int) -> [Step] {
  if move_of(@proposals, number) is some(proposal) { proposal.steps } else { [] }
}

spec fn Warehouse.has_arrived(self, steps: [Step]) -> Bool {
  every step in steps { @layout.items.get(step.item)?.home == step.to }
}

// The move is waiting, it fits, and nothing that bears on it is dated after this date.
spec fn Warehouse.is_ready(self, number: Int, date: Date) -> Bool {
  move_of(@proposals, number) is some(proposal)
    and not proposal.is_made
    and @layout.fits(proposal.steps)
    and not is_later(proposal.listed_on, date)
    and not is_later(@history.last_day, date)
    and every step in proposal.steps { not has_moved_since(@layout, step.item, date) }
}

pub fn Warehouse.learn(edit self, lines: [OrderLine]) -> Intake {
  claim any History.learn(left, given, _, _) returned _ {
    given == lines and identical(left, @history)
  }

  claim before History.learn(known, _, _, _) { identical(known, old @history) }

  @history.learn(lines, @layout, @site)
}

pub fn Warehouse.propose(edit self, today: Date, payback_days: Days, most: MoveCount) -> Plan {
  // The list is what `choose` allowed, on the basis that's printed with it.
  claim last Basis.choose(judged, _, limit) returned chosen
    and chosen == result.choices
    and identical(judged, result.basis)
    and limit == most

  // That basis is what's saved, on the terms that were asked for.
  claim identical(result.basis.layout, @layout) and identical(result.basis.site, @site)
  claim result.basis.sample == @history.sample.entries.map(entry => entry.order)
  claim result.basis.orders_per_day == @history.memory.orders_per_day()
  claim identical(result.basis.restrictions, (old self).restrictions_on(today))
  claim result.date == today and result.basis.payback_days == payback_days

  // So the rules that `choose` keeps hold of the saved layout.
  claim every choice in result.choices {
    @layout.fits(choice.steps)
      and every step in choice.steps { not has_moved_since(@layout, step.item, today) }
  }

  claim every choice in result.choices {
    every step in choice.steps {
      @layout.allows(step)
        and has_rested(@layout, step.item, @site.rest_days, today)
        and not is_barred(old @proposals, step.item, step.to, today)
    }
  }

  claim every at, choice in result.choices {
    every other in result.choices[..at] { are_apart(other.steps, choice.steps) }
  }

  // Each number on the list stands for the move that's beside it, which is waiting to be confirmed.
  claim result.numbers.size == result.choices.size and @last_list == result.numbers
  claim every at, number in result.numbers {
    is_listed(@proposals, number, result.choices[at].steps, today)
  }

  claim every proposal in @proposals {
    proposal.listed_on == today
      or (old @proposals).any(known => known.listed_on == proposal.listed_on)
  }

  memory = @history.memory
  orders_per_day = memory.orders_per_day()
  sample = @history.sample.orders()
  basis = Basis {
    site: @site,
    layout: @layout,
    sample,
    orders_per_day,
    payback_days,
    restrictions: @restrictions_on(today),
  }

  choices = basis.choose(search.candidates(basis, memory), most)
  var numbers = List<Int>()
  for choice in choices {
    numbers.push(add_to_list(edit @proposals, choice.steps, today))
  }

  @last_list = numbers
  Plan { date: today, basis, choices, numbers }
}

pub fn Warehouse.suggestions(self, today: Date) -> List<Suggestion> {
  // The rows are those that were found for the saved layout and the last list.
  claim last Terms.suggestions(terms) returned rows
    and rows == result
    and identical(terms.layout, @layout)
    and identical(terms.site, @site)
    and identical(terms.restrictions, @restrictions_on(today))
    and terms.last_list == still_listed(@proposals, @last_list)
    and every item: Name { terms.asks_to_move(item) == @asks_to_move(item, today) }

  claim every row in result {
    if row.move_to is some(to) {
      @layout.allows(Step { item: row.misplaced.item, from: row.misplaced.shelf, to })
        and has_rested(@layout, row.misplaced.item, @site.rest_days, today)
        and not is_barred(@proposals, row.misplaced.item, to, today)
    }
  }

  // No item is sent to two shelves.
  claim every row in result {
    if @asks_to_move(row.misplaced.item, today) { row.move_to is none }
  }

  Terms {
    site: @site,
    layout: @layout,
    restrictions: @restrictions_on(today),
    last_list: still_listed(@proposals, @last_list),
  }.suggestions()
}

fn Warehouse.restrictions_on(self, today: Date) -> Restrictions {
  claim result.today == today and result.rest_days == @site.rest_days
  claim identical(result.declined, declined_on(@proposals, today))

  Restrictions { today, rest_days: @site.rest_days, declined: declined_on(@proposals, today) }
}

// The item is where the last list found it, and its move there is neither made nor declined today.
spec fn Warehouse.asks_to_move(self, item: Name, today: Date) -> Bool {
  any move in @proposals {
    is_still_listed(@proposals, @last_list, move) and calls_for(@layout, move, item, today)
  }
}

// Records that a listed move was made, and returns false if that was known already.
pub fn Warehouse.confirm(edit self, number: Int, today: Date) -> Bool {
  claim if fails { identical(self, old self) }

  // If it's news, only its own items change: they move, and start to rest today. If not, none does.
  claim if succeeds and result {
    is_outcome(old @layout, (old self).steps_of(number), today, @layout)
  }

  claim if succeeds and not result { identical(@layout, old @layout) }
  claim identical(@layout.shelves, (old @layout).shelves)

  // Those items end up where the list said.
  claim if succeeds and not (old self).is_made(number) {
    every name, item in @layout.items {
      if (old self).steps_of(number).last_where(step => step.item == name) is some(final) {
        item.home == final.to
      }
    }
  }

  // Their rest can't begin before they were asked to move, or before orders that are known.
  claim if succeeds and not identical(@layout, old @layout) {
    if move_of(old @proposals, number)?.listed_on is some(listed) { listed <= today }
  }

  claim if succeeds and not identical(@layout, old @layout) {
    if @history.last_day is some(last_day) { last_day <= today }
  }

  // A move is carried out once at most.
  claim if succeeds { @is_made(number) }
  claim if succeeds and (old self).is_made(number) { identical(self, old self) }

  claim changes_only(number, old @proposals, @proposals)

  // A move that's ready is accepted, and doesn't get in the way of those on other shelves.
  claim if (old self).is_made(number) or (old self).is_ready(number, today) { succeeds }
  claim if (old self).is_ready(number, today) { @has_arrived(@steps_of(number)) }
  claim if (old self).is_ready(number, today) {
    every other: Int {
      if other != number
          and (old self).is_ready(other, today)
          and are_apart(@steps_of(number), @steps_of(other)) {
        @is_ready(other, today)
      }
    }
  }

  edit proposal = numbered(edit @proposals, number) else fail UnknownMove {}
  if proposal.is_made { return false }

  is_news = not @layout.is_in_place(proposal.steps)
  if is_news {
    proposal.check_listed_by(today)

    // The list may have been given an early date too, but it can't be older than its orders.
    if @history.last_day is some(date) and today < date { fail TooEarly.learned(date) }
    check_last_moves(@layout, proposal.steps, today)
    spec before = @layout
    @layout = @layout.after(proposal.steps, today)
    prove every other in @proposals {
      if before.fits(proposal.steps)
          and before.fits(other.steps)
          and are_apart(proposal.steps, other.steps) {
        @layout.fits(other.steps) and every step in other.steps {
          @layout.items.get(step.item) == before.items.get(step.item)
        }
      }
    } by {
      layout.still_fits(before, proposal.steps, today, @layout, other.steps)
    }
  }

  proposal.is_made = true
  is_news
}

// Records that staff won't make a listed move, and returns the date from which it may return.
pub fn Warehouse.decline(edit self, number: Int, today: Date) -> Date {
  claim if fails { identical(self, old self) }
  claim succeeds
    == (move_of(old @proposals, number) is some(move)
      and not move.is_made
      and not is_later(move.listed_on, today))

  // The answer is `rest_days` from today, or an earlier answer if that's later. That's what's
  // saved, and no other move changes.
  claim if succeeds and move_of(old @proposals, number) is some(move) {
    earlier = move.declined_until else today
    result.day_number() == max(today.day_number() + @site.rest_days, earlier.day_number())
      and move_of(@proposals, number) == Proposal { ..move, declined_until: result }
  }

  claim changes_only(number, old @proposals, @proposals)

  edit proposal = numbered(edit @proposals, number) else fail UnknownMove {}
  proposal.decline(today, @site.rest_days)
}

// Records where staff have put items without being asked, and returns the steps that were news.
pub fn Warehouse.record_moves(edit self, homes: Map<Name, Name>, today: Date) -> List<Step> {
  claim if fails { identical(self, old self) }
  claim every name: Name {
    homes.has(name) or @layout.items.get(name) == (old @layout).items.get(name)
  }

  claim identical(@layout.shelves, (old @layout).shelves)

  // Each item ends up where it was reported, and starts to rest unless it was there already.
  claim if succeeds {
    every name, home in homes {
      (old @layout).items.get(name) is some(item)
        and @layout.items.get(name)
          == if item.home == home { item } else { Item { ..item, home, moved_on: today } }
    }
  }

  // A listed move counts as made if this report completes it, and no other does.
  claim if succeeds {
    every at, proposal in old @proposals {
      @proposals[at].is_made
        == (proposal.is_made
          or (proposal.steps.any(step => homes.has(step.item)) and @has_arrived(proposal.steps)))
    }
  }

  steps = @layout.steps_to(homes)
  check_last_moves(@layout, steps, today)
  @layout = @layout.after(steps, today)

  // Otherwise a late report of its number would make the move again, even after it was undone.
  for edit proposal in @proposals {
    if proposal.steps.any(step => homes.has(step.item)) and @layout.is_in_place(proposal.steps) {
      proposal.is_made = true
    }
  }

  steps
}

// Takes up new settings, shelves and items. An item that's already known stays where it is.
pub fn Warehouse.restock(
  edit self,
  take site: Site,
  take shelves: Map<Name, Shelf>,
  listed: Map<Name, Item>,
) {
  claim if fails { identical(self, old self) }
  claim every name, item in @layout.items {
    if (old @layout).items.get(name) is some(known) {
      item.home == known.home and item.moved_on == known.moved_on
    }
  }

  // All that changes in what's remembered is when the sample's orders expire.
  claim identical(@history, History { ..old @history, sample: @history.sample })
  claim @history.sample.entries.map(entry => entry.order)
    == (old @history).sample.entries.map(entry => entry.order)

  // The limits that are kept from now on are those that were given.
  claim if succeeds {
    identical(@site, old site) and identical(@layout.shelves, old shelves)
  }

  claim if succeeds {
    every name, _ in @layout.items { listed.has(name) }
  }

  claim if succeeds {
    every name, given in listed {
      @layout.items.get(name) is some(item)
        and item.size == given.size
        and item.weight == given.weight
        and item.zones == given.zones
        and item.is_pinned == given.is_pinned
        and ((old @layout).items.has(name) or item == given)
    }
  }

  claim if succeeds { has_every_zone(@layout) }

  var items = Map<Name, Item>()
  for name, item in listed {
    known = @layout.items.get(name) else item
    items[name] = Item { ..item, home: known.home, moved_on: known.moved_on }
  }

  stocked = Layout.new(shelves, items)
  check_zones(stocked)
  @layout = stocked
  if @history.last_day is some(last_day) and site.half_life_days != @site.half_life_days {
    @history.sample.change_half_life(last_day, @site.half_life_days, site.half_life_days)
  }

  @site = site
}
