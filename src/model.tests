// A slow, plain version of the allocation, in dollars as floats. It calls none of the library.

pub data ModelProduct { value: F64, floor: F64 }
pub data ModelBundle { members: List<Int>, rate: F64, sales: Int }

// Searches for the one rate at which the products, each kept to its floor, come to the total.
fn fill(total: F64, products: [ModelProduct]) -> List<F64> {
  var low = 0.0, high = 1e6
  for _ in 0..100 {
    rate = (low + high) / 2.0
    sum = products.sum(product => max(product.floor, product.value * rate))
    if sum < total { low = rate } else { high = rate }
  }

  products.map(product => max(product.floor, product.value * low))
}

// The bundles are the supported ones that are wholly in the deal, and the price covers the floors.
pub fn model_revenues(price: F64, products: [ModelProduct], bundles: [ModelBundle]) -> List<F64> {
  applied = bundles.filter(bundle => {
    rivals =
      bundles.filter(other => other != bundle and other.members.any(at => bundle.members.has(at)))
    rivals.all(rival => rival.sales < bundle.sales)
  })

  capped =
    products.map(product => ModelProduct { ..product, floor: min(product.floor, product.value) })
  wanted = applied.map(bundle => {
    value = bundle.members.sum(at => capped[at].value)
    min(value * bundle.rate, value - bundle.members.sum(at => capped[at].floor))
  })

  available = max(products.sum(product => product.value) - price, 0.0)
  scale = if wanted.sum() > available { available / wanted.sum() } else { 1.0 }

  var worth = copy products
  for index, bundle in applied {
    members = bundle.members.map(at => capped[at])
    kept = fill(members.sum(member => member.value) - wanted[index] * scale, members)
    for i, at in bundle.members { worth[at].value = kept[i] }
  }

  fill(price, worth)
}
