// Takes a plan through a whole shop, and checks every rule after every step.

import random
import totes { Amounts, Cart, Item, Plan, TooHeavy }
import ./orders { Drawn, Effort, FewTotes, RealWeight, small_cart }
import ./plain

// The u8 picks one of the plan's ids, or the one just past them.
type Step = mark_packed(u8) | weigh(u8, RealWeight) | substitute(u8, List<Drawn>) | improve

// A real weight is drawn in fifteenths of the limit, rounded up.
fn in_units(weight: RealWeight, cart: Cart) -> Size { weight * cart.limits.weight.ceil_div(15) }

fn take_step(edit plan: Plan, step: Step, effort: Size, make: fn(Drawn) -> Item) {
  match step {
    :mark_packed(pick) => _ = plan.mark_packed(Int(pick) % (plan.items.size + 1))
    :weigh(pick, weight) => {
      id = Int(pick) % (plan.items.size + 1)
      before = copy plan
      tote = plan.mark_packed_weighing(id, in_units(weight, plan.cart), effort)
      expect before.places[id] is :planned(_) and plan.places[id] == :packed(tote)
      expect plan.left_out() == before.left_out() and plan.items.size == before.items.size
    }
    :substitute(pick, drawn) => {
      id = Int(pick) % (plan.items.size + 1)
      substitutes = drawn.map(one => make(one))
      ids = plan.substitute(id, substitutes, effort)
      expect plan.places[id] == :replaced
      expect ids.map(new => plan.items[new]) == substitutes
      expect ids.all(new => plan.places[new] is :planned(_))
    }
    :improve => plan.improve(effort)
  }
}

fn check_step(edit plan: Plan, step: Step, effort: Size, make: fn(Drawn) -> Item) {
  before = copy plan
  var items = copy plan.items
  {
    take_step(edit plan, step, effort, make)
    if step is :weigh(pick, weight) {
      items[Int(pick) % (items.size + 1)].size.weight = in_units(weight, plan.cart)
    }
  } catch _ {
    expect plan.places == before.places and plan.items == before.items
  }

  plain.expect_sound(plan)
  expect plan.cart == before.cart and plan.items[..items.size] == items
  for id, was in before.places {
    is_named = step is :substitute(pick, _) and Int(pick) % (before.items.size + 1) == id
    match was {
      :packed(_) | :replaced => expect plan.places[id] == was
      :planned(_) => expect is_named or plan.places[id].tote() is not none
      :too_big | :no_room => expect is_named or plan.places[id] is not :replaced
    }
  }
}

test "any shop keeps the rules" (
  drawn: List<Drawn>,
  count: FewTotes,
  steps: List<Step>,
  effort: Effort,
) {
  var plan = totes.pack(orders.items_of(drawn), small_cart(count), effort: 0)
  for step in steps {
    check_step(edit plan, step, effort, one => one.item())
    if step is :improve { plain.expect_no_easy_room(plan) }
  }
}

// A fifteenth of the limit is a fraction over 66,666, and the lanes count in 50s. So sizes that add
// up to 15 are just over the limit, and would get in if they were rounded any way but up.
const large_limit = 1_000_003

fn enlarged(drawn: Drawn) -> Item {
  size = Amounts {
    weight: drawn.size[0] * 66_667,
    bulk: drawn.size[1] * 66_667,
    chilled: drawn.size[2] * 66_667,
    fragile: drawn.size[3] * 66_667,
  }

  Item { ..drawn.item(), size }
}

test "a long shop keeps the rules when sizes have to be rounded" {
  var rng = random.new(each(0..20))
  limits = Amounts {
    weight: large_limit,
    bulk: large_limit,
    chilled: large_limit,
    fragile: large_limit,
  }

  items = List.filled_by(30, _ => enlarged(orders.draw(edit rng)))
  var plan = totes.pack(items, Cart { totes: 11, limits }, effort: 1_000)
  for _ in 0..72 {
    pick = u8(rng.below(256))
    step: Step = match rng.below(6) {
      0 => :improve
      1..=2 => :mark_packed(pick)
      3 => :weigh(pick, rng.below(17))
      else => :substitute(pick, List.filled_by(rng.below(3), _ => orders.draw(edit rng)))
    }

    check_step(edit plan, step, 1_000, enlarged)
  }
}

test "a like-for-like substitute always fits, and moves nothing" (
  drawn: List<Drawn>,
  count: FewTotes,
) {
  var plan = totes.pack(orders.items_of(drawn), small_cart(count), effort: 100)
  for id in 0..drawn.size {
    if plan.places[id] is not :planned(_) { continue }
    var expected = plan.places + [plan.places[id]]
    expected[id] = :replaced
    _ = plan.substitute(id, [drawn[id].item()], effort: 0)
    expect plan.places == expected
  }
}

test "a real weight that can't have its planned tote goes where a substitute would" (seed: u32) {
  var rng = random.new(seed)
  items = orders.drawn_items(edit rng, rng.between(2, 16))
  var plan = totes.pack(items, small_cart(rng.between(1, 6)), 1_000)
  for id, listed in items {
    :planned(planned) = plan.places[id] else continue
    real = Item { ..listed, size: Amounts { ..listed.size, weight: rng.below(17) } }
    effort = rng.below(1_000)
    var substituted = copy plan
    _ = substituted.mark_packed(substituted.substitute(id, [real], effort)[0]) catch _ {}
    tote = plan.mark_packed_weighing(id, real.size.weight, effort) catch TooHeavy(_) {
      expect substituted.places == plan.places
      continue
    }

    if tote == planned { continue }
    var expected = copy substituted.places
    _ = expected.swap_remove(id)  // The substitute is last, so it takes the original's id.
    expect plan.places == expected and plan.items[id] == real
  }
}

// The search doesn't promise to find every fit, so these orders are fixed and not generated.
test "in small orders, a substitute is refused only if trying every way would fail" {
  var rng = random.new(each(0..100))
  var plan = totes.pack(orders.drawn_items(edit rng, 7), small_cart(3), 1_000)
  var loose: List<Item> = [orders.draw(edit rng).item()], packed = List<List<Item>>.filled(3, [])
  for id in 1..plan.items.size {
    if plan.places[id] is not :planned(_) { continue }
    if rng.chance(0.4) {
      packed[plan.mark_packed(id)].push(plan.items[id])
    } else {
      loose.push(plan.items[id])
    }
  }

  if plain.can_add(loose, edit packed, plan.cart.limits) {
    expect plan.substitute(0, loose[..1], effort: 3_000) == [7]
  } else {
    expect plan.substitute(0, loose[..1], effort: 3_000) fails :no_room
  }
}

test "in small orders, a real weight is refused only if trying every way would fail" {
  var rng = random.new(each(0..100))
  var plan = totes.pack(orders.drawn_items(edit rng, 7), small_cart(3), 1_000)
  :planned(tote) = plan.places[0] else return
  var heavy = copy plan.items[0]
  heavy.size.weight += rng.between(1, 8)
  var loose = List<Item>(), packed = List<List<Item>>.filled(3, [])
  for id in 1..plan.items.size {
    if plan.places[id] is not :planned(_) { continue }
    if rng.chance(0.3) {
      packed[plan.mark_packed(id)].push(plan.items[id])
    } else {
      loose.push(plan.items[id])
    }
  }

  limits = plan.cart.limits
  var at_home = copy packed
  at_home[tote].push(heavy)
  if plain.is_safe(at_home[tote], limits) and plain.can_add(loose, edit at_home, limits) {
    expect plan.mark_packed_weighing(0, heavy.size.weight, effort: 3_000) == tote
  } else if plain.can_add(loose + [heavy], edit packed, limits) {
    expect plan.mark_packed_weighing(0, heavy.size.weight, effort: 3_000) != tote
  } else {
    expect plan.mark_packed_weighing(0, heavy.size.weight, effort: 3_000) fails TooHeavy { tote }
  }
}
