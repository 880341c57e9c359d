fn stake(weight: Amount, floor: Amount = 0) -> Stake { Stake { weight, floor } }

test "shares follow the weights" {
  expect spread(90, [stake(60), stake(30), stake(10)]) == [54, 27, 9]
  expect spread(0, [stake(60), stake(30)]) == [0, 0]
}

test "odd cents go to the largest remainder, and then to the earliest" {
  expect spread(1, [stake(1), stake(2)]) == [0.33, 0.67]
  expect spread(1, [stake(1), stake(1), stake(1)]) == [0.34, 0.33, 0.33]
}

test "the others pay for a floor in proportion" {
  expect spread(90, [stake(60), stake(30), stake(10, floor: 15)]) == [50, 25, 15]
}

test "one floor can push an earlier share down to its own" {
  expect spread(90, [stake(1), stake(1, floor: 28), stake(1, floor: 50)]) == [12, 28, 50]
}

test "floors may use up the whole amount" {
  expect spread(30, [stake(99), stake(1, floor: 10), stake(0, floor: 20)]) == [0, 10, 20]
}

test "the largest amounts don't overflow" {
  most: Amount = 1_000_000_000_000
  expect spread(most, [stake(most), stake(most, floor: most - 0.01)]) == [0.01, most - 0.01]
}

type Cents = Int where 0 <= it <= 500

test "no share that's above its floor is favored over another" (
  first_weight: Cents,
  others: List<(Cents, Cents)>,
  spare: Cents,
) {
  var stakes: List<Stake> = [stake(Money.units(first_weight + 1))]
  for (weight, floor) in others { stakes.push(stake(Money.units(weight), Money.units(floor))) }
  shares = spread(stakes.sum(each => each.floor) + Money.units(spare), stakes)

  for i, share in shares {
    if share == stakes[i].floor { continue }
    for j, other in shares {
      expect (share.units - 1) * stakes[j].weight.units < (other.units + 1) * stakes[i].weight.units
    }
  }
}

test "no odd cent passes over a larger remainder, or an equal one that's earlier" (
  drawn: List<Cents>,
  total: Cents,
) {
  cents = drawn + [1]
  shares = spread(Money.units(total), cents.map(weight => stake(Money.units(weight))))

  whole = cents.sum()
  var expected = cents.map(weight => total * weight / whole)
  queue = List.filled_by(cents.size, at => at).sorted_by(at => -(total * cents[at] % whole))
  for at in queue[..total - expected.sum()] { expected[at] += 1 }
  expect shares.map(share => share.units) == expected
}
