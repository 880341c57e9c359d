// The arithmetic behind the claims of `spread`.
part of spread

// Whether `share` is less than a cent from the stake's exact share of the pool.
spec fn Pool.rounds_to(self, stake: Stake, share: Money) -> Bool {
  (share.units - 1) * @weight < @left.units * stake.weight.units < (share.units + 1) * @weight
}

// Whether `share` is the larger of the stake's floor and its rounded share of the pool.
spec fn Pool.settles(self, stake: Stake, share: Money) -> Bool {
  share >= stake.floor
    and (@rounds_to(stake, share) or (share == stake.floor and @falls_short(stake)))
}

proof fn holding_leaves_weight(pool: Pool, stake: Stake) {
  require pool.weight > 0, stake.floor <= pool.left, pool.falls_short(stake)
  claim stake.weight.units < pool.weight
}

proof fn share_is_settled(pool: Pool, stake: Stake, open: Stake, split: Money, share: Money) {
  require pool.weight > 0, pool.rounds_to(open, split), not pool.falls_short(open)
  require open == stake or (open == held and pool.falls_short(stake))
  require share.units == split.units + stake.floor.units - open.floor.units
  claim pool.settles(stake, share)
}

proof fn neither_is_favored(
  pool: Pool,
  stake: Stake,
  share: Money,
  other: Stake,
  other_share: Money,
) {
  require pool.weight > 0, pool.settles(stake, share), pool.settles(other, other_share)
  claim not is_favored(stake, share, other, other_share)
}

proof fn holding_lowers_the_rate(pool: Pool, stake: Stake, total: Amount, whole: Int) {
  require whole > 0, stake.weight.units < pool.weight, pool.falls_short(stake)
  require pool.left.units * whole <= total.units * pool.weight
  claim (pool.left.units - stake.floor.units) * whole
    <= total.units * (pool.weight - stake.weight.units)
}

proof fn share_is_in_proportion(pool: Pool, stake: Stake, share: Money, total: Amount, whole: Int) {
  require whole > 0, pool.weight > 0, pool.settles(stake, share)
  require pool.left.units * whole <= total.units * pool.weight
  claim share == stake.floor or (share.units - 1) * whole < total.units * stake.weight.units
}
