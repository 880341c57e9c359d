// The products, histories and deals that the library's tests share.
import ./contract { Contract, Deal, Line }
import ./history { Sale }
import ./model { ModelBundle, ModelProduct, model_revenues }
import ./money { Amount, Money, Quantity }
import ./policy { Policy, read_policy }
import ./price_book { PriceBook }

// The products in order of name, each with its median unit price.
pub table Sample | cents: Int {
  hosting        | 1000
  software       | 10_000
  support        | 2000
  training       | 5000
}

pub fn sample_policy() -> Policy {
  read_policy(`
    {
      "period": {"from": "2026-01-01", "to": "2026-12-31"},
      "ranges": {"min_sales": 3},
      "bundles": {"min_sales": 3},
      "products": {
        "hosting": {"team": "Platform"},
        "software": {"team": "Platform"},
        "support": {"team": "Care"},
        "training": {"team": "Education"}
      }
    }
    `)
}

// A sales file that's written a sale at a time.
pub type Past { rows: Text = "sale,date,product,quantity,amount\n", count: Int = 0 }

pub fn Past.new() -> Past { Past {} }

// Adds a sale of these items for each total.
pub fn Past.sell(edit self, items: [(Str, Quantity)], totals: [Amount], on: Str = "2026-06-01") {
  for total in totals {
    @count += 1
    for i, (product, quantity) in items {
      @rows.add("S{@count},{on},{product},{quantity},{if i == 0 { total } else { 0 }}\n")
    }
  }
}

pub fn Past.sales(self) -> List<Sale> { history.read_sales(@rows) }

// Each product's range reaches 5% to either side of its median.
pub fn standalone_past() -> Past {
  var past = Past()
  for product in Sample.all {
    totals = [95, 100, 105].map(percent => Money.units(product.cents * percent / 100))
    for total in totals { past.sell([(product.name, 1)], [total]) }
  }

  past
}

// Software with support usually sells at 20% off.
pub fn bundle_past() -> Past {
  var past = standalone_past()
  past.sell([("software", 1), ("support", 1)], [96, 96, 96])
  past
}

pub fn book_of(past: Past, take policy: Policy = sample_policy()) -> PriceBook {
  PriceBook(policy, past.sales())
}

// It's quoted at nothing.
pub fn line_of(product: Str, quantity: Quantity, cost: Amount = 0) -> Line {
  Line { product, quantity, amount: 0, third_party_cost: cost }
}

// It quotes its whole price on its first line.
pub fn contract_at(price: Amount, take lines: List<Line>) -> Contract {
  lines[0].amount = price
  Contract { id: "R1", price, lines }
}

pub fn deal_of(price: Amount, take lines: List<Line>) -> Deal { contract_at(price, lines).deal() }

// The library rounds to the cent in up to four steps, and the model never does.
pub fn expect_model_revenues(
  found: [Money],
  price: Money,
  products: [ModelProduct],
  bundles: [ModelBundle],
) {
  for at, exact in model_revenues(F64(price), products, bundles) {
    expect (F64(found[at]) - exact).abs() < 0.04
  }
}
