// Builds the policies and sales that the other tests share.
import ./contract { Contract, Deal, Line }
import ./history { Sale }
import ./money { Amount, Quantity }
import ./policy { Policy, read_policy }

pub fn sample_policy() -> Policy {
  read_policy(`
    {
      "period": {"from": "2026-01-01", "to": "2026-12-31"},
      "ranges": {"min_sales": 3},
      "bundles": {"min_sales": 3},
      "products": {
        "hosting": {"team": "Platform"},
        "software": {"team": "Platform"},
        "support": {"team": "Care"},
        "training": {"team": "Education"}
      }
    }
    `)
}

// A sales file that's written a sale at a time.
pub type Past { rows: Text = "sale,date,product,quantity,amount\n", count: Int = 0 }

pub fn Past.new() -> Past { Past {} }

// Adds a sale of these items for each total.
pub fn Past.sell(edit self, items: [(Str, Quantity)], totals: [Amount], on: Str = "2026-06-01") {
  for total in totals {
    @count += 1
    for i, (product, quantity) in items {
      @rows.add("S{@count},{on},{product},{quantity},{if i == 0 { total } else { 0 }}\n")
    }
  }
}

pub fn Past.sales(self) -> List<Sale> { history.read_sales(@rows) }

// The median unit prices are 10 for hosting, 100 for software, 20 for support and 50 for training.
// Each range reaches 5% to either side.
pub fn standalone_past() -> Past {
  var past = Past()
  past.sell([("hosting", 1)], [9.50, 10, 10.50])
  past.sell([("software", 1)], [95, 100, 105])
  past.sell([("support", 1)], [19, 20, 21])
  past.sell([("training", 1)], [47.50, 50, 52.50])
  past
}

pub fn item(product: Str, quantity: Quantity, cost: Amount = 0) -> Line {
  Line { product, quantity, amount: 0, third_party_cost: cost }
}

// The deal of a contract that quotes its whole price on its first line.
pub fn deal_of(price: Amount, take lines: List<Line>) -> Deal {
  lines[0].amount = price
  Contract { id: "R1", price, lines }.deal()
}
