const renewal = `
  {"id": "R1", "price": 85, "discount": 5, "lines": [
    {"product": "software", "quantity": 1, "amount": 100},
    {"product": "support", "quantity": 2, "amount": 20, "discount": 30, "third_party_cost": 4.50}
  ]}
  `

test "a deal has the contract's price and what was sold" {
  deal = read_contracts("[{renewal}]")[0].deal()
  expect deal.price == 85
  expect deal.items == [
    Item { product: "software", quantity: 1, third_party_cost: 0 },
    Item { product: "support", quantity: 2, third_party_cost: 4.50 },
  ]
}

test "a contract that makes no sense is refused" {
  source = each(
    renewal.replace("85", "85.01"),
    renewal.replace("4.50", "-4.50"),
    renewal.replace("4.50", "4.505"),
    renewal.replace(`"quantity": 2`, `"quantity": 0`),
    renewal.replace(`"quantity": 2`, `"quantity": 2, "months": 0`),
    renewal.replace(`"quantity": 2`, `"quantity": 2, "months": 1.5`),
    renewal.replace("third_party_cost", "third_party"),
    `{"id": "R1", "price": 0, "lines": []}`,
  )
  expect read_contracts("[{source}]") fails json.Error { .. }
}

test "a contract can't be counted twice" {
  expect read_contracts("[{renewal}, {renewal}]") fails RepeatedContract { id: "R1" }
}

test "quoted amounts can't add up to too much, even if their discounts cancel them" {
  line = `{"product": "a", "quantity": 1, "amount": 1000000000000, "discount": 1000000000000}`
  start = `[{"id": "R1", "price": 0, "lines": [`
  expect read_contracts("{start}{line}]}]").size == 1
  expect read_contracts("{start}{line}, {line}]}]") fails json.Error { path: "[0].lines", .. }
}

fn read_with_start(start: Str, before: Str) -> List<Contract> {
  read_contracts("[{renewal.replace(before, "\"start\": \"{start}\", {before}")}]")
}

test "a start on a contract or a line leaves its deal the same" {
  dated = read_with_start(each("1900-01", "2027-03", "2999-12"), each(`"price"`, `"product"`))
  expect dated[0].deal() == read_contracts("[{renewal}]")[0].deal()
}

test "a start that isn't a month from 1900-01 to 2999-12 is refused" {
  start = each("1899-12", "3000-01", "2027-00", "2027-13", "2027-3", "2027-03-01", "")
  expect read_with_start(start, each(`"price"`, `"product"`)) fails json.Error { .. }
}
