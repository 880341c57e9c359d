fn with_product(product: Str) -> Text {
  `{"period": {"from": "2026-01-01", "to": "2026-12-31"}, "products": {"a": ` + product + `}}`
}

test "only the period and each product's team are required" {
  policy = read_policy(with_product(`{"team": "Apps"}`))
  expect policy.products.get("a") == Product { team: "Apps", floor_percent: 0, estimate: none }
  expect policy.ranges == RangeRules { min_sales: 5, middle_percent: 80 }
}

test "a policy that makes no sense is refused" {
  source = each(
    with_product(`{"team": "Apps", "flor_percent": 50}`),
    with_product(`{"team": "Apps", "floor_percent": 101}`),
    with_product(`{"team": " "}`),
    with_product(`{"team": "Apps", "term_months": 0}`),
    with_product(`{"team": "Apps", "term_months": 121}`),
    with_product(`{"team": "Apps", "term_months": 1.5}`),
    with_product(`{"team": "Apps", "estimate": {"low": 3, "median": 2, "high": 4}}`),
    with_product(`{"team": "Apps"}, "a": {"team": "Care"}`),
    with_product(`{"team": "Apps"}`).replace("2026-12-31", "2025-12-31"),
  )
  expect read_policy(source) fails json.Error { .. }
}
