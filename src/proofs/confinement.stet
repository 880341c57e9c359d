// The code works on positions and stakes, and its claims on names. These steps connect the two.
part of confinement

spec fn Candidate.is_placed_in(self, products: [Valued]) -> Bool {
  @members.size == @bundle.products.size and every i, name in @bundle.products {
    products.find_where(valued => valued.product == name) == @members[i]
      and @stakes[i].weight.units == value_in(products, name)
      and @stakes[i].weight.units - @stakes[i].floor.units == room_in(products, name)
  }
}

spec fn Candidate.limit(self, verdict: Verdict) -> Int {
  if verdict is not :applies { return 0 }
  min(part_of(weights(@stakes), @bundle.usual_discount), weights(@stakes) - floors(@stakes))
}

spec fn limits_of(candidates: [Candidate], verdicts: [Verdict]) -> [Int] {
  require verdicts.size == candidates.size

  range_list(0, candidates.size).map(at => candidates[at].limit(verdicts[at]))
}

proof fn limit_agrees(ruling: Ruling, candidate: Candidate, products: [Valued]) {
  require ruling.bundle == candidate.bundle, candidate.is_placed_in(products)
  claim ruling.limit(products) == candidate.limit(ruling.verdict)

  (names, stakes) = (ruling.bundle.products, candidate.stakes)
  prove weights(stakes) == names.sum(name => value_in(products, name))
  prove weights(stakes) - floors(stakes) == names.sum(name => room_in(products, name))
}

proof fn limits_agree(rulings: [Ruling], candidates: [Candidate], products: [Valued]) {
  require rulings.map(ruling => ruling.bundle) == candidates.map(candidate => candidate.bundle)
  require candidates.all(candidate => candidate.is_placed_in(products))
  claim every at, ruling in rulings {
    ruling.limit(products) == candidates[at].limit(ruling.verdict)
  } by {
    limit_agrees(ruling, candidates[at], products)
  }
}
