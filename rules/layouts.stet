// The rules about adding fields to a layout.
part of proved

// No two views from one layout share a bit, whatever is added or refused between them.
pub fn views_are_apart(
  edit layout: Layout,
  first: Request,
  between: [Request],
  last: Request,
) -> Bool {
  claim result

  early = layout.add_int(first.position, first.width, first.sign) catch _ { return true }
  for request in between {
    invariant every bit in early.position..early.position + early.width { layout.is_taken(bit) }

    _ = layout.add_int(request.position, request.width, request.sign) catch _ { continue }
  }

  late = layout.add_int(last.position, last.width, last.sign) catch _ { return true }
  early.position + early.width <= late.position or late.position + late.width <= early.position
}

// Any field may be offered to any layout.
pub fn adding_never_panics<Q: Decimal>(edit layout: Layout, request: Request, step: Q) {
  claim never panics

  _ = layout.add_scaled(request.position, request.width, request.sign, step) catch _ {}
  _ = layout.add_int(request.position, request.width, request.sign) catch _ {}
  _ = layout.add_flag(request.position) catch _ {}
}

// So may any check.
pub fn adding_a_check_never_panics(
  edit layout: Layout,
  request: Request,
  pattern: Int,
  start: Int,
) {
  _ = layout.add_check(request.position, request.width, pattern, start) catch _ {}
}
