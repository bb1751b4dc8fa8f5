// Times a store's day of orders, each packed and then shopped. Its argument is the number of days.
//
// The digest covers where every item went, so two builds that print the same one made the same
// plans.

import random
import totes { Plan }
import ./store { Order }

const orders_a_day = 2_000

data Tally { items: Int = 0, totes: Int = 0, left_out: Int = 0, refused: Int = 0, digest: u64 = 0 }

fn shop(order: Order, edit tally: Tally) -> Plan {
  var plan = totes.pack(order.items, order.cart)
  for id, offered in order.substitutes {
    if id == order.items.size / 2 { plan.improve() }
    if offered is some(item) {
      ids = plan.substitute(id, [item]) catch _ {
        tally.refused += 1
        continue
      }

      _ = plan.mark_packed(ids[0])
    } else if plan.places[id] is :planned(_) {
      _ = plan.mark_packed(id)
    }
  }

  plan
}

fn Tally.count(edit self, plan: Plan) {
  @totes += plan.totes_in_use().size
  @left_out += plan.left_out().size
  for place in plan.places {
    @items += Int(place is :packed(_))
    @digest = (@digest ^ u64(place.tote().map(tote => tote + 1) else 0)) *% 0x100_0000_01b3
  }
}

fn main() {
  days = if Env.args() is [count] { count.to_int() else panic("not a number of days") } else { 1 }
  var rng = random.new(1), tally = Tally {}, spent = 0s
  for _ in 0..days * orders_a_day {
    size = store.order_size(edit rng)
    order = store.order(edit rng, size)
    start = Clock.monotonic()
    plan = shop(order, edit tally)
    spent += Clock.monotonic() - start
    tally.count(plan)
  }

  Console.print("{tally}")
  Log.line("{spent / days} a day")
}
