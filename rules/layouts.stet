// The rules about adding fields to a layout.
part of proved

// No two views from one layout share a bit, whatever is added or refused between them.
pub fn views_are_apart(
  edit layout: Layout,
  first: Request,
  between: [Request],
  last: Request,
) -> Bool {
  claim result

  early = layout.add_int(first.position, first.width, first.sign) catch _ { return true }
  for request in between {
    invariant every bit in early.position..early.position + early.width { layout.is_taken(bit) }

    _ = layout.add_int(request.position, request.width, request.sign) catch _ { continue }
  }

  late = layout.add_int(last.position, last.width, last.sign) catch _ { return true }
  early.position + early.width <= late.position or late.position + late.width <= early.position
}

pub type Offer<Q: Decimal> = int(Request) | scaled(Request, Q) | flag(Int) | check(CheckRequest)

pub data CheckRequest { position: Int, width: Int, pattern: Int, start: Int }

// Any field may be offered to any layout.
pub fn adding_never_panics<Q: Decimal>(edit layout: Layout, offer: Offer<Q>) {
  claim never panics

  {
    match offer {
      :int(field) => _ = layout.add_int(field.position, field.width, field.sign)
      :scaled(field, step) => _ = layout.add_scaled(field.position, field.width, field.sign, step)
      :flag(position) => _ = layout.add_flag(position)
      :check(field) => _ = layout.add_check(field.position, field.width, field.pattern, field.start)
    }
  } catch _ {}
}
