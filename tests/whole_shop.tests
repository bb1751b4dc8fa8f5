// Takes a plan through a whole shop, and checks every rule after every step.

import random
import totes { Amounts, Cart, Item, Plan, TooHeavy }
import ./orders { Drawn, Effort, FewTotes, RealWeight, small_cart }
import ./plain

// The u8 picks one of the plan's ids, or the one just past them.
type Step = mark_packed(u8) | weigh(u8, RealWeight) | substitute(u8, List<Drawn>) | improve

// A real weight is drawn in fifteenths of the limit, rounded up.
fn in_units(weight: RealWeight, cart: Cart) -> Size { weight * cart.limits.weight.ceil_div(15) }

fn take_step(edit plan: Plan, step: Step, effort: Size, make: fn(Drawn) -> Item) {
  match step {
    :mark_packed(pick) => _ = plan.mark_packed(Int(pick) % (plan.items.size + 1))
    :weigh(pick, weight) => {
      id = Int(pick) % (plan.items.size + 1)
      before = copy plan
      tote = plan.mark_packed_weighing(id, in_units(weight, plan.cart), effort)
      expect before.places[id] is :planned(_) and plan.places[id] == :packed(tote)
      expect plan.left_out() == before.left_out() and plan.items.size == before.items.size
    }
    :substitute(pick, drawn) => {
      id = Int(pick) % (plan.items.size + 1)
      substitutes = drawn.map(one => make(one))
      ids = plan.substitute(id, substitutes, effort)
      expect plan.places[id] == :replaced
      expect ids.map(new => plan.items[new]) == substitutes
      expect ids.all(new => plan.places[new] is :planned(_))
    }
    :improve => plan.improve(effort)
  }
}

fn check_step(edit plan: Plan, step: Step, effort: Size, make: fn(Drawn) -> Item) {
  before = copy plan
  var items = copy plan.items
  {
    take_step(edit plan, step, effort, make)
    if step is :weigh(pick, weight) {
      items[Int(pick) % (items.size + 1)].size.weight = in_units(weight, plan.cart)
    }
  } catch _ {
    expect plan.places == before.places and plan.items == before.items
  }

  plain.expect_sound(plan)
  expect plan.cart == before.cart and plan.items[..items.size] == items
  for id, was in before.places {
    is_named = step is :substitute(pick, _) and Int(pick) % (before.items.size + 1) == id
    match was {
      :packed(_) | :replaced => expect plan.places[id] == was
      :planned(_) => expect is_named or plan.places[id].tote() is not none
      :too_big | :no_room => expect is_named or plan.places[id] is not :replaced
    }
  }
}

test "any shop keeps the rules" (
  drawn: List<Drawn>,
  count: FewTotes,
  steps: List<Step>,
  effort: Effort,
) {
  var plan = totes.pack(orders.items_of(drawn), small_cart(count), effort: 0)
  for step in steps {
    check_step(edit plan, step, effort, one => one.item())
    if step is :improve { plain.expect_no_easy_room(plan) }
  }
}

// A fifteenth of the limit is a fraction over 66,666, and the lanes count in 50s. So sizes that add
// up to 15 are just over the limit, and would get in if they were rounded any way but up.
const large_limit = 1_000_003

fn enlarged(drawn: Drawn) -> Item {
  size = Amounts {
    weight: drawn.size[0] * 66_667,
    bulk: drawn.size[1] * 66_667,
    chilled: drawn.size[2] * 66_667,
    fragile: drawn.size[3] * 66_667,
  }

  Item { ..drawn.item(), size }
}

test "a long shop keeps the rules when sizes have to be rounded" {
  var rng = random.new(each(0..20))
  limits = Amounts {
    weight: large_limit,
    bulk: large_limit,
    chilled: large_limit,
    fragile: large_limit,
  }

  items = List.filled_by(30, _ => enlarged(orders.draw(edit rng)))
  var plan = totes.pack(items, Cart { totes: 11, limits }, effort: 1_000)
  for _ in 0..72 {
    pick = u8(rng.below(256))
    step: Step = match rng.below(6) {
      0 => :improve
      1..=2 => :mark_packed(pick)
      3 => :weigh(pick, rng.below(17))
      else => :substitute(pick, List.filled_by(rng.below(3), _ => orders.draw(edit rng)))
    }

    check_step(edit plan, step, 1_000, enlarged)
  }
}
