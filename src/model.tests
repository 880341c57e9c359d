// A slow, plain version of the allocation, in dollars as floats. It calls none of the library.

pub data ModelProduct { value: F64, floor: F64 }
pub data ModelBundle { members: List<Int>, rate: F64, sales: Int }

// Searches for the one rate at which the products, each kept to its floor, come to the total.
fn fill(total: F64, products: [ModelProduct]) -> List<F64> {
  var low = 0.0, high = 1e6
  for _ in 0..100 {
    rate = (low + high) / 2.0
    sum = products.sum(product => max(product.floor, product.value * rate))
    if sum < total { low = rate } else { high = rate }
  }

  products.map(product => max(product.floor, product.value * low))
}

// That part of its usual discount, as far as its floors leave room.
fn ModelBundle.bears(self, scale: F64, products: [ModelProduct]) -> F64 {
  value = @members.sum(at => products[at].value)
  min(value * @rate * scale, value - @members.sum(at => products[at].floor))
}

// The others that share a product with it, and have at least as many sales.
pub fn ModelBundle.rivals(self, all: [ModelBundle]) -> List<ModelBundle> {
  all.filter(other => {
    other != self and other.sales >= @sales and other.members.any(at => @members.has(at))
  })
}

pub fn ModelBundle.is_beaten(self, all: [ModelBundle]) -> Bool {
  @rivals(all).any(rival => rival.sales > @sales and rival.applies(all))
}

pub fn ModelBundle.applies(self, all: [ModelBundle]) -> Bool {
  not @is_beaten(all) and @rivals(all).all(rival => rival.is_beaten(all))
}

// The bundles are the supported ones that are wholly in the deal, and the price covers the floors.
pub fn model_revenues(price: F64, products: [ModelProduct], bundles: [ModelBundle]) -> List<F64> {
  applied = bundles.filter(bundle => bundle.applies(bundles))
  capped =
    products.map(product => ModelProduct { ..product, floor: min(product.floor, product.value) })

  // Searches for the largest part of their usual discounts that the deal's discount pays for.
  available = max(products.sum(product => product.value) - price, 0.0)
  var low = 0.0, high = 1.0
  for _ in 0..100 {
    scale = (low + high) / 2.0
    sum = applied.sum(bundle => bundle.bears(scale, capped))
    if sum <= available { low = scale } else { high = scale }
  }

  var worth = copy products
  for bundle in applied {
    members = bundle.members.map(at => capped[at])
    kept = fill(members.sum(member => member.value) - bundle.bears(low, capped), members)
    for i, at in bundle.members { worth[at].value = kept[i] }
  }

  fill(price, worth)
}
