// Lemmas for the claims in layout.stet.

part of layout

proof fn same_pieces_leave_same_room(base: Room, a: [Placed], a_at: Int, b: [Placed], b_at: Int) {
  require a.size == b.size
  require every i in 0..a.size {
    a[i].piece.parcel == b[i].piece.parcel and (a[i].at == a_at) == (b[i].at == b_at)
  }

  claim room_left(base, a, a_at) == room_left(base, b, b_at)

  if a.size > 0 {
    same_pieces_leave_same_room(base, a[..a.size - 1], a_at, b[..b.size - 1], b_at)
  }
}

proof fn no_pieces_leave_base(base: Room, placed: [Placed], at: Int) {
  require every each in placed { each.at != at }
  claim room_left(base, placed, at) == base
}
