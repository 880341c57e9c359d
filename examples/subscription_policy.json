{
  "period": {"from": "2026-01-01", "to": "2026-12-31"},
  "ranges": {"min_sales": 5, "middle_percent": 60},
  "bundles": {"min_sales": 4, "agreeing_percent": 75, "discount_tolerance": 5, "mix_tolerance": 10},
  "products": {
    "software": {"team": "Platform", "term_months": 12},
    "support": {"team": "Care", "floor_percent": 50, "term_months": 12},
    "training": {"team": "Education", "estimate": {"low": 1800, "median": 2000, "high": 2200}}
  }
}
