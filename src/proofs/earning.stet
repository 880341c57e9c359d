// The steps behind the claims of `earning`.
part of earning

spec fn Delivery.amount_in(self, month: Int) -> Int {
  if @start <= month < @start + @months { @quantity } else { 0 }
}

spec fn delivered_in(month: Int, deliveries: [Delivery]) -> Int {
  deliveries.sum(delivery => delivery.amount_in(month))
}

proof fn month_adds_its_own(month: Int, deliveries: [Delivery]) {
  claim delivered_by(month, deliveries)
    == delivered_by(month - 1, deliveries) + delivered_in(month, deliveries)
  claim delivered_in(month, deliveries) >= 0 and delivered_by(month - 1, deliveries) >= 0
}

proof fn none_is_early(month: Int, deliveries: [Delivery]) {
  claim if deliveries.all(delivery => month < delivery.start) {
    delivered_by(month, deliveries) == 0
  }
}

proof fn all_is_delivered(month: Int, deliveries: [Delivery]) {
  claim if deliveries.all(delivery => delivery.start + delivery.months <= month + 1) {
    delivered_by(month, deliveries) == delivered_in_all(deliveries)
  }
}

proof fn all_is_earned(month: Int, earnings: [Earning]) {
  claim if earnings.all(earning => earning.month <= month) {
    earned_by(month, earnings) == earnings.sum(earning => earning.revenue.units)
  }
}

proof fn more_earns_no_less(cents: Int, delivered: Int, more: Int, whole: Int) {
  require cents >= 0, delivered >= 0, more >= 0
  claim earned_for(cents, delivered, whole) <= earned_for(cents, delivered + more, whole)
}

pub proof fn none_is_missed(
  closed_through: Int,
  cents: Int,
  deliveries: [Delivery],
  is_subscription: Bool,
) {
  require not deliveries.is_empty(), deliveries.all(delivery => delivery.start > closed_through)
  claim every month: Int {
    earned_since(closed_through, month, cents, deliveries, is_subscription)
      == earned_for(cents, delivered_by(month, deliveries), delivered_in_all(deliveries))
  } by {
    none_is_early(closed_through, deliveries)
  }
}

pub proof fn closing_only_delays(
  closed_through: Int,
  month: Int,
  cents: Int,
  deliveries: [Delivery],
  is_subscription: Bool,
) {
  require cents >= 0
  claim earned_since(closed_through, month, cents, deliveries, is_subscription)
      * delivered_in_all(deliveries)
    <= cents * delivered_by(month, deliveries)

  // Taking the same amount from both parts of a fraction that's at most 1 can't raise it.
  missed = delivered_by(closed_through, deliveries)
  delivered = delivered_by(month, deliveries)
  whole = delivered_in_all(deliveries)
  prove 0 <= missed and 0 <= delivered and delivered <= whole
}

pub proof fn running_adds_some(closed_through: Int, deliveries: [Delivery]) {
  claim is_running(closed_through + 1, deliveries)
    == (delivered_by(closed_through + 1, deliveries) > delivered_by(closed_through, deliveries))
}
