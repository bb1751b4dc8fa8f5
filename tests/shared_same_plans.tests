// Shops a shared cart with both the package and the reference planner. After each step, it compares
// them and checks the rules in real units.

import random { Rng }
import totes { Cart, Item, SharedPlan }
import ./answers { answer }
import ./orders { Drawn, Effort, FewTotes, RealWeight, items_of, small_cart }
import ./plain
import ./reference/sharing

// The number picks one of the plan's ids, or the one just past them.
type Step =
  | mark_packed(u8)
  | weigh(u8, RealWeight)
  | substitute(u8, List<Drawn>)
  | add_order(List<Drawn>)
  | improve

fn take_step(edit plan: SharedPlan, edit reference: sharing.SharedPlan, step: Step, effort: Size) {
  match step {
    :mark_packed(pick) => {
      id = Int(pick) % (plan.items().size + 1)
      tote = answer(() => plan.mark_packed(id))
      expected = answer(() => reference.whole.mark_packed(id))
      expect tote == expected
    }
    :weigh(pick, weight) => {
      id = Int(pick) % (plan.items().size + 1)
      tote = answer(() => plan.mark_packed_weighing(id, weight, effort))
      expected = answer(() => reference.mark_packed_weighing(id, weight, effort))
      expect tote == expected
    }
    :substitute(pick, drawn) => {
      id = Int(pick) % (plan.items().size + 1)
      ids = answer(() => plan.substitute(id, items_of(drawn), effort))
      expected = answer(() => reference.substitute(id, items_of(drawn), effort))
      expect ids == expected
    }
    :add_order(drawn) => {
      expect plan.add_order(items_of(drawn), effort) == reference.add_order(items_of(drawn), effort)
    }
    :improve => {
      plan.improve(effort)
      reference.improve(effort)
    }
  }
}

fn expect_same(plan: SharedPlan, reference: sharing.SharedPlan) {
  expect plan.places() == reference.whole.places and plan.items() == reference.whole.items
  expect plan.waiting_orders() == reference.waiting_orders()
  for id, order in reference.order_by_id { expect plan.order_of(id) == order }
  for tote in 0..=plan.cart().totes { expect plan.owner_of(tote) == reference.owner_of(tote) }
  for order in 0..=reference.is_waiting.size {
    expect plan.totes_of(order) == reference.totes_of(order)
  }

  plain.expect_shared_sound(plan)
}

fn expect_same_shop(drawn: [List<Drawn>], cart: Cart, effort: Size, steps: [(Step, Effort)]) {
  first_orders = drawn.map(order => items_of(order))
  var plan = totes.pack_shared(first_orders, cart, effort)
  var reference = sharing.pack(first_orders, cart, effort)
  expect_same(plan, reference)
  for (step, step_effort) in steps {
    take_step(edit plan, edit reference, step, step_effort)
    expect_same(plan, reference)
  }
}

test "any shop of a shared cart gets the same plans" (
  drawn: List<List<Drawn>>,
  count: FewTotes,
  effort: Effort,
  steps: List<(Step, Effort)>,
) {
  expect_same_shop(drawn, small_cart(count), effort, steps)
}

fn draw_up_to(edit rng: Rng, most: Size) -> List<Drawn> {
  List.filled_by(rng.between(0, most), _ => orders.draw(edit rng))
}

// Many items are dropped, so that totes change hands and an order's come to lie among the others'.
test "a long shop of a shared cart gets the same plans" (seed: u32) {
  var rng = random.new(seed), steps = List<(Step, Effort)>()
  drawn = List.filled_by(rng.between(2, 6), _ => draw_up_to(edit rng, 14))
  for _ in 0..96 {
    pick = u8(rng.below(256))
    step: Step = match rng.below(24) {
      0 => :add_order(draw_up_to(edit rng, 8))
      1..=2 => :improve
      3..=5 => :mark_packed(pick)
      6..=12 => :substitute(pick, [])
      13..=16 => :weigh(pick, rng.below(17))
      else => :substitute(pick, draw_up_to(edit rng, 3))
    }

    steps.push((step, rng.below(1_000)))
  }

  cart = Cart { ..small_cart(0), totes: rng.between(3, 14) }
  expect_same_shop(drawn, cart, rng.below(1_000), steps)
}
