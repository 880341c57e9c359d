// Divides one product's revenue among the months in which it's delivered.
import ./money { Money, Months, Quantity }

part proofs/earning

// A line delivers its quantity in each of its months. Here months are just numbered in order.
pub data Delivery { start: Int, months: Months, quantity: Quantity }

pub data Earning { month: Int, revenue: Money }

pub spec fn Delivery.amount_by(self, month: Int) -> Int {
  @quantity * max(min(month + 1 - @start, @months), 0)
}

// How much has been delivered by the end of a month.
pub spec fn delivered_by(month: Int, deliveries: [Delivery]) -> Int {
  deliveries.sum(delivery => delivery.amount_by(month))
}

pub spec fn delivered_in_all(deliveries: [Delivery]) -> Int {
  deliveries.sum(delivery => delivery.quantity * delivery.months)
}

pub spec fn is_running(month: Int, deliveries: [Delivery]) -> Bool {
  deliveries.any(delivery => delivery.start <= month < delivery.start + delivery.months)
}

// That fraction of so many cents, rounded down.
pub spec fn earned_for(cents: Int, delivered: Int, whole: Int) -> Int {
  if whole > 0 { cents * delivered / whole } else { 0 }
}

// What's earned by a month's end, if `closed_through` and the months before it can take nothing.
// Their deliveries count in the next month, or not at all for a subscription that delivers in it.
pub spec fn earned_since(
  closed_through: Int,
  month: Int,
  cents: Int,
  deliveries: [Delivery],
  is_subscription: Bool,
) -> Int {
  if month <= closed_through { return 0 }
  missed = delivered_by(closed_through, deliveries)
  left_out = if is_subscription and delivered_by(closed_through + 1, deliveries) > missed {
    missed
  } else {
    0
  }

  earned_for(
    cents,
    delivered_by(month, deliveries) - left_out,
    delivered_in_all(deliveries) - left_out,
  )
}

// Whether `month` is the first open one, and something was delivered before it.
pub spec fn is_catch_up(closed_through: Int, month: Int, deliveries: [Delivery]) -> Bool {
  month == closed_through + 1 and delivered_by(closed_through, deliveries) > 0
}

pub spec fn earned_by(month: Int, earnings: [Earning]) -> Int {
  earnings.sum(earning => if earning.month <= month { earning.revenue.units } else { 0 })
}

// Returns the months that earn something, in order. The running total is what's rounded, so the odd
// cents can't pile up.
pub fn earn(revenue: Money, deliveries: [Delivery]) -> List<Earning> {
  require revenue >= 0

  claim every month: Int {
    earned_by(month, result)
      == earned_for(revenue.units, delivered_by(month, deliveries), delivered_in_all(deliveries))
  }

  claim result.sum(earning => earning.revenue.units) == revenue.units
  claim result.all(earning => earning.revenue > 0)
  claim result.all_distinct(earning => earning.month)
  claim result.all(earning => is_running(earning.month, deliveries))

  first = deliveries.map(delivery => delivery.start).min() else panic("a product has a line")
  quantities = monthly_quantities(first, deliveries)
  whole = total_of(deliveries)
  prove whole == delivered_in_all(deliveries) and whole > 0
  prove every month: Int { month >= first or delivered_by(month, deliveries) == 0 } by {
    none_is_early(month, deliveries)
  }

  var earnings = List<Earning>(), delivered = 0, earned: Money = 0
  for at, quantity in quantities {
    invariant delivered == delivered_by(first + at - 1, deliveries)
    invariant earned.units == earned_for(revenue.units, delivered, whole)
    invariant earned.units == earnings.sum(earning => earning.revenue.units)
    invariant earnings.all(earning => earning.revenue > 0 and earning.month < first + at)
    invariant earnings.all(earning => is_running(earning.month, deliveries))
    invariant earnings.all_distinct(earning => earning.month)
    invariant every month: Int {
      month >= first + at
        or earned_by(month, earnings)
          == earned_for(revenue.units, delivered_by(month, deliveries), whole)
    }

    proof month_adds_its_own(first + at, deliveries)
    proof more_earns_no_less(revenue.units, delivered, quantity, whole)
    proof all_is_earned(first + at, earnings)
    if quantity == 0 { continue }
    delivered += quantity
    so_far = revenue.mul_div(delivered, whole, :floor) else panic("a part fits if the whole does")
    if so_far > earned {
      earnings.push(Earning { month: first + at, revenue: so_far - earned })
    }

    earned = so_far
  }

  proof all_is_delivered(first + quantities.size - 1, deliveries)
  prove earned == revenue
  prove every month: Int {
    month < first + quantities.size
      or (delivered_by(month, deliveries) == whole and earned_by(month, earnings) == revenue.units)
  } by {
    all_is_delivered(month, deliveries)
    all_is_earned(month, earnings)
  }

  earnings
}

// Like `earn`, but what's delivered by the end of `closed_through` counts as delivered in the next
// month. A subscription that's still running then counts only what it delivers from there on.
pub fn earn_after(
  closed_through: Int,
  revenue: Money,
  deliveries: [Delivery],
  is_subscription: Bool,
) -> List<Earning> {
  require revenue >= 0

  claim every month: Int {
    earned_by(month, result)
      == earned_since(closed_through, month, revenue.units, deliveries, is_subscription)
  }

  claim result.sum(earning => earning.revenue.units) == revenue.units
  claim result.all(earning => earning.revenue > 0 and earning.month > closed_through)
  claim result.all_distinct(earning => earning.month)
  claim every earning in result {
    is_running(earning.month, deliveries) or is_catch_up(closed_through, earning.month, deliveries)
  }

  var counted = parts_after(closed_through, deliveries)
  missed = total_of(deliveries) - total_of(counted)
  is_still_running =
    is_subscription and counted.any(delivery => delivery.start == closed_through + 1)
  proof running_adds_some(closed_through, deliveries)
  proof running_adds_some(closed_through, counted)
  prove is_still_running
    == (is_subscription and delivered_by(closed_through + 1, deliveries) > missed)
  if missed > 0 and not is_still_running {
    counted.push(Delivery { start: closed_through + 1, months: 1, quantity: missed })
  }

  spec left_out = if is_still_running { missed } else { 0 }
  prove delivered_in_all(counted) == delivered_in_all(deliveries) - left_out
  prove every month: Int {
    delivered_by(month, counted)
      == if month <= closed_through { 0 } else { delivered_by(month, deliveries) - left_out }
  }

  earn(revenue, counted)
}

fn total_of(deliveries: [Delivery]) -> Int {
  claim result == delivered_in_all(deliveries)

  deliveries.sum(delivery => delivery.quantity * delivery.months)
}

fn parts_after(closed_through: Int, deliveries: [Delivery]) -> List<Delivery> {
  spec missed = delivered_by(closed_through, deliveries)

  claim delivered_in_all(result) == delivered_in_all(deliveries) - missed
  claim every month: Int {
    delivered_by(month, result) == delivered_by(max(month, closed_through), deliveries) - missed
  }

  claim every month: Int {
    if is_running(month, result) { month > closed_through and is_running(month, deliveries) }
  }

  deliveries.filter_map(delivery => delivery.part_after(closed_through))
}

fn Delivery.part_after(self, closed_through: Int) -> Delivery? {
  claim every month: Int {
    (result?.amount_by(month) else 0)
      == @amount_by(max(month, closed_through)) - @amount_by(closed_through)
  }

  start = max(@start, closed_through + 1)
  end = @start + @months
  if start < end { Delivery { ..self, start, months: end - start } } else { none }
}

// How much is delivered in each month, from `first` to the last that has any.
fn monthly_quantities(first: Int, deliveries: [Delivery]) -> List<Int> {
  claim deliveries.all(delivery => delivery.start + delivery.months <= first + result.size)
  claim every at, quantity in result { quantity == delivered_in(first + at, deliveries) }

  end = deliveries.map(delivery => delivery.start + delivery.months).max() else first
  var quantities = List.filled(end - first, 0)
  for done, delivery in deliveries {
    invariant every i, quantity in quantities {
      quantity == delivered_in(first + i, deliveries[..done])
    }

    offset = delivery.start - first
    for at in offset..offset + delivery.months { quantities[at] += delivery.quantity }
  }

  quantities
}
