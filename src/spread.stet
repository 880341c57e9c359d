// Divides an amount in proportion to weights, without letting any share fall below its floor.
import ./money { Amount, Money }

part proofs/spread

pub data Stake { weight: Amount, floor: Amount }

pub spec fn floors(stakes: [Stake]) -> Int { stakes.sum(stake => stake.floor.units) }
pub spec fn weights(stakes: [Stake]) -> Int { stakes.sum(stake => stake.weight.units) }

// Whether a stake got a better rate than another, for a reason other than its floor or rounding.
spec fn is_favored(stake: Stake, share: Money, other: Stake, other_share: Money) -> Bool {
  share != stake.floor
    and (share.units - 1) * other.weight.units > (other_share.units + 1) * stake.weight.units
}

// Returns a share for each stake. A stake whose proportional share would be below its floor is held
// at the floor, and the others divide what's left in proportion. Odd cents go to the shares that
// lost the most by rounding, and then to the earliest.
pub fn spread(total: Amount, stakes: [Stake]) -> List<Money> {
  proved require floors(stakes) <= total.units and (total == 0 or weights(stakes) > 0)

  claim result.size == stakes.size
  claim result.sum(share => share.units) == total.units
  claim every i in 0..stakes.size { result[i] >= stakes[i].floor }
  claim every i in 0..stakes.size {
    every j in 0..stakes.size { not is_favored(stakes[i], result[i], stakes[j], result[j]) }
  }

  // Only its own floor gets a stake a cent more than its proportion, and only floors a cent less.
  claim every i, stake in stakes {
    result[i] == stake.floor
      or (result[i].units - 1) * weights(stakes) < total.units * stake.weight.units
  }

  claim if total > 0 and stakes.all(stake => stake.floor == 0) {
    every i, stake in stakes {
      (result[i].units + 1) * weights(stakes) > total.units * stake.weight.units
    }
  }

  if total == 0 { return List.filled(stakes.size, Money(0)) }

  pool = hold_floors(total, stakes)
  var shares = pool.left.split_by_weights(pool.open.map(stake => stake.weight.units))
    else panic("the last stake that has a weight is never held")

  spec split = shares
  prove every i in 0..stakes.size { pool.rounds_to(pool.open[i], split[i]) }
  for i, stake in stakes {
    invariant every j in 0..i { shares[j] == split[j] + stakes[j].floor - pool.open[j].floor }
    invariant every j in i..stakes.size { shares[j] == split[j] }

    shares[i] += stake.floor - pool.open[i].floor
  }

  prove every i in 0..stakes.size { pool.settles(stakes[i], shares[i]) } by {
    share_is_settled(pool, stakes[i], pool.open[i], split[i], shares[i])
  }

  prove every i in 0..stakes.size {
    every j in 0..stakes.size { not is_favored(stakes[i], shares[i], stakes[j], shares[j]) }
  } by {
    neither_is_favored(pool, stakes[i], shares[i], stakes[j], shares[j])
  }

  prove every i, stake in stakes {
    shares[i] == stake.floor
      or (shares[i].units - 1) * weights(stakes) < total.units * stake.weight.units
  } by {
    share_is_in_proportion(pool, stake, shares[i], total, weights(stakes))
  }

  shares
}

// Whether only its floor or a cent of rounding lets one stake bear a lower rate than another.
pub spec fn are_borne_evenly(borne: [Int], stakes: [Stake]) -> Bool {
  borne.size == stakes.size and every i, one in stakes {
    room = one.weight.units - one.floor.units
    borne[i] <= room and every j, other in stakes {
      borne[i] == room or (borne[j] - 1) * one.weight.units <= (borne[i] + 1) * other.weight.units
    }
  }
}

// Whether each part is within a cent of its value's exact share of the total.
pub spec fn are_in_proportion(parts: [Int], total: Int, values: [Int]) -> Bool {
  parts.size == values.size and every i, value in values {
    (parts[i] - 1) * values.sum() <= total * value <= (parts[i] + 1) * values.sum()
  }
}

// Takes a discount off the stakes' weights, in proportion and as far as each one's floor allows.
// Returns what each of them bears.
pub fn deduct(discount: Amount, stakes: [Stake]) -> List<Money> {
  proved require stakes.all(stake => stake.floor <= stake.weight)
  proved require discount.units <= weights(stakes) - floors(stakes)

  claim result.size == stakes.size
  claim result.sum(borne => borne.units) == discount.units
  claim every i, stake in stakes { 0 <= result[i] <= stake.weight - stake.floor }
  claim are_borne_evenly(result.map(borne => borne.units), stakes)
  claim if stakes.all(stake => stake.floor == 0) {
    are_in_proportion(
      result.map(borne => borne.units),
      discount.units,
      stakes.map(stake => stake.weight.units),
    )
  }

  kept = spread(stakes.sum(stake => stake.weight) - discount, stakes)
  List.filled_by(stakes.size, i => stakes[i].weight - kept[i])
}

// What remains to be divided once some stakes have been given their floors.
type Pool {
  open: List<Stake>,  // A stake that's held is empty here.
  left: Money,
  weight: Int,
}

const held = Stake { weight: 0, floor: 0 }

// Whether the stake's exact share of the pool is below its floor.
fn Pool.falls_short(self, stake: Stake) -> Bool {
  i128(@left.units) * stake.weight.units < i128(stake.floor.units) * @weight
}

spec fn Pool.remains_of(self, total: Amount, stakes: [Stake]) -> Bool {
  @open.size == stakes.size
    and @weight == weights(@open)
    and @weight > 0
    and @left.units == total.units - floors(stakes) + floors(@open)
    and every i in 0..stakes.size {
      @open[i] == stakes[i] or (@open[i] == held and @falls_short(stakes[i]))
    }
}

fn hold_floors(total: Amount, stakes: [Stake]) -> Pool {
  proved require floors(stakes) <= total.units and weights(stakes) > 0

  claim result.remains_of(total, stakes)
  claim result.left.units * weights(stakes) <= total.units * result.weight
  claim if stakes.all(stake => stake.floor == 0) { result.open == stakes }
  claim every stake in result.open { not result.falls_short(stake) }

  var pool = Pool { open: stakes, left: total, weight: stakes.sum(stake => stake.weight.units) }

  // Holding one stake leaves less for the others, which may push an earlier one below its floor.
  while pool.open.any(stake => pool.falls_short(stake)) {
    decreases pool.left.units

    // The pool is what the held stakes leave, and its rate never rises above the whole's.
    invariant pool.remains_of(total, stakes)
    invariant pool.left.units * weights(stakes) <= total.units * pool.weight

    spec before = pool
    for i in 0..stakes.size {
      invariant pool.remains_of(total, stakes)
      invariant pool.left.units * weights(stakes) <= total.units * pool.weight
      invariant pool.left < before.left
        or (pool == before and every j in 0..i { not pool.falls_short(pool.open[j]) })

      stake = pool.open[i]
      if not pool.falls_short(stake) { continue }
      prove stake.floor.units <= floors(pool.open) <= pool.left.units
      proof holding_leaves_weight(pool, stake)
      proof holding_lowers_the_rate(pool, stake, total, weights(stakes))
      pool.left -= stake.floor
      pool.weight -= stake.weight.units
      pool.open[i] = held
    }
  }

  pool
}
