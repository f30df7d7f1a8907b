import ./fixtures { every_move, random_basis }

test "a trial saves just what timing every order afresh does" {
  basis = random_basis(each(0..20))
  trial = Trial.new(basis)
  for steps in every_move(basis.layout) { expect trial.saving(steps) == basis.saving([], steps) }
}
