// This file is only here for its proofs. The package's users can't import it.
import ./railbits { Layout, Sign }

pub data Request { position: Int, width: Int, sign: Sign }

// No two views from one layout share a bit, whatever is added or refused between them.
pub fn views_are_apart(
  edit layout: Layout,
  first: Request,
  between: [Request],
  last: Request,
) -> Bool {
  claim result

  early = layout.add_int(first.position, first.width, first.sign) catch _ { return true }
  for request in between {
    invariant every bit in early.position..early.position + early.width { layout.is_taken(bit) }

    _ = layout.add_int(request.position, request.width, request.sign) catch _ { continue }
  }

  late = layout.add_int(last.position, last.width, last.sign) catch _ { return true }
  early.position + early.width <= late.position or late.position + late.width <= early.position
}
