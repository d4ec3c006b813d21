import ./model { SmallClaim, SmallTerm }

test "the claims that are named account for all that was used up" (
  policy: List<SmallTerm>,
  filed: List<SmallClaim>,
) {
  books = Books.of(model.real_year(policy, filed))
  for c, each in books.settled {
    for t, step in each.steps {
      expect earlier_uses(books, c, t).sum(use => use.amount) == step.used_before
    }
  }
}
