// Plans one order, packs a little of it, and finds the rice out of stock.

import totes { Amounts, Cart, Item, Kinds, Plan }

const food: Kinds = 1 << 0
const eaten_raw: Kinds = 1 << 1

// Weights are in grams, and the rest in milliliters.
const cart = Cart {
  totes: 3,
  limits: Amounts { weight: 12_000, bulk: 30_000, chilled: 6_000, fragile: 4_000 },
}

data Product { name: Text, item: Item }

fn grocery(
  name: Str,
  weight: Size,
  bulk: Size,
  chilled: Size = 0,
  fragile: Size = 0,
  kinds: Kinds = food,
  avoids: Kinds = 0,
) -> Product {
  Product { name, item: Item { size: Amounts { weight, bulk, chilled, fragile }, kinds, avoids } }
}

fn show(plan: Plan, names: [Text]) {
  for tote in plan.totes_in_use() {
    Console.print("  tote {tote}: {plan.contents(tote).map(id => names[id]).join(", ")}")
  }

  for id in plan.left_out() { Console.print("  left out: {names[id]} ({plan.places[id]})") }
}

fn offer(edit plan: Plan, edit names: List<Text>, id: Size, product: Product) {
  _ = plan.substitute(id, [product.item]) catch refusal {
    Console.print("Can't replace {names[id]} with {product.name}: {refusal}")
    return
  }

  names.push(product.name)  // A substitute gets the next id.
  Console.print("Replaced {names[id]} with {product.name}:")
  show(plan, names)
}

fn main() {
  order = [
    grocery("water", 9_000, 10_000),
    grocery("eggs", 700, 1_800, fragile: 1_800),
    grocery("rice", 2_000, 2_400),
    grocery("milk", 2_100, 2_300, chilled: 2_300),
    grocery("chicken", 1_600, 3_000, chilled: 3_000, avoids: eaten_raw),
    grocery("lettuce", 400, 2_000, fragile: 2_000, kinds: food | eaten_raw),
    grocery("potatoes", 2_500, 4_000),
    grocery("bleach", 2_200, 2_500, kinds: 0, avoids: food),
    grocery("dog food", 15_000, 28_000),
  ]

  var names = order.map(product => product.name)
  var plan = totes.pack(order.map(product => product.item), cart)
  Console.print("The plan:")
  show(plan, names)

  for id in 0..2 {
    Console.print("Packed {names[id]} in tote {plan.mark_packed(id)}")
  }

  offer(edit plan, edit names, 2, grocery("10 kg rice", 10_000, 12_000))
  offer(edit plan, edit names, 2, grocery("7 kg rice", 7_000, 8_400))
}
