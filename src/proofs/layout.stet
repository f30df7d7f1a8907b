part of layout

// Making one move leaves room for any other that touches none of its shelves.
pub proof fn still_fits(before: Layout, made: [Step], date: Date, after: Layout, other: [Step]) {
  require before.fits(made), before.fits(other), are_apart(made, other)
  require before.after(made, date) returns next and identical(next, after)
  claim after.fits(other)
  claim every step in other { after.items.get(step.item) == before.items.get(step.item) }

  prove every step in other {
    every done in made { done.item != step.item }
  }

  prove every step in other { after.items.get(step.item) == before.items.get(step.item) }
  prove every step in other {
    after.width_after(other, step.to) == before.width_after(other, step.to)
  } by {
    sum_same(
      other,
      each => gain(each, step.to, after.width_of(each.item)),
      each => gain(each, step.to, before.width_of(each.item)),
    )
    prove before.width_after(made, step.to) == width_on(before.items.values(), step.to)
  }

  prove every step in other {
    after.weight_after(other, step.to) == before.weight_after(other, step.to)
  } by {
    sum_same(
      other,
      each => gain(each, step.to, after.weight_of(each.item)),
      each => gain(each, step.to, before.weight_of(each.item)),
    )
    prove before.weight_after(made, step.to) == weight_on(before.items.values(), step.to)
  }
}

pub proof fn fits_in_reverse(layout: Layout, steps: [Step]) {
  require layout.fits(steps.reversed())
  claim layout.fits(steps)
}
