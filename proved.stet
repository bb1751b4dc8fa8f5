// A law about several calls of the fit test. This file is only here for its proof.

import ./fit { Scale }
import ./src/goods { Amounts, Item }

// Offers each item to one tote, and returns those that the fit test let in. Whatever is offered,
// they're within the real limits, and no two of them clash.
pub fn fill_tote(limits: Amounts, offered: [Item]) -> List<Item> {
  claim goods.are_within(result, limits)
  claim goods.can_all_share(result)

  scale = Scale(limits)
  var room = scale.empty_room(), held = List<Item>()
  for item in offered {
    // The two words always stand for at least what the tote really holds.
    invariant scale.accounts_for(room, held)

    parcel = scale.measure(item) else continue
    next = room.after(parcel) else continue
    proof fit.adding_is_safe(scale, room, held, parcel, item)
    room = next
    held.push(item)
  }

  held
}
