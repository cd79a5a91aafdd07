// This module is only here for its proofs. The package's users can't import it.
//
// Its parts, in rules/, say what a caller sees from the real calls. They use none of the
// definitions that the views' own claims do, except for flipped bits and a command's rounding. This
// file gives the generic rules their types.

// A function's claims leave out the calls that its `require` refuses. With this line, a `require`
// that asks for more than a six-byte frame can't be proved where a rule makes that call.
must not panic

part rules/layouts, rules/views, rules/commands

import ./commands { Command, Kind }
import ./railbits {
  CheckField, Flag, IntField, Layout, ScaledField, Sign, agree_in, bit_at, frame_size,
}

// Where a field is asked for. It may be anywhere, even outside the frame.
pub data Request { position: Int, width: Int, sign: Sign }

// Generic code is only proved for the types that it's given. A Decimal has from 0 to 18 places and
// nothing else to tell it apart, so this gives it one of each.
pub fn use_every_decimal(request: Request, step: Int, value: Int) {
  use_decimal(request, Places0.units(step), Places0.units(value))
  use_decimal(request, Places1.units(step), Places1.units(value))
  use_decimal(request, Places2.units(step), Places2.units(value))
  use_decimal(request, Places3.units(step), Places3.units(value))
  use_decimal(request, Places4.units(step), Places4.units(value))
  use_decimal(request, Places5.units(step), Places5.units(value))
  use_decimal(request, Places6.units(step), Places6.units(value))
  use_decimal(request, Places7.units(step), Places7.units(value))
  use_decimal(request, Places8.units(step), Places8.units(value))
  use_decimal(request, Places9.units(step), Places9.units(value))
  use_decimal(request, Places10.units(step), Places10.units(value))
  use_decimal(request, Places11.units(step), Places11.units(value))
  use_decimal(request, Places12.units(step), Places12.units(value))
  use_decimal(request, Places13.units(step), Places13.units(value))
  use_decimal(request, Places14.units(step), Places14.units(value))
  use_decimal(request, Places15.units(step), Places15.units(value))
  use_decimal(request, Places16.units(step), Places16.units(value))
  use_decimal(request, Places17.units(step), Places17.units(value))
  use_decimal(request, Places18.units(step), Places18.units(value))
}

// Reaches every generic function of the package, and every generic rule. Add any new one here.
fn use_decimal<Q: Decimal>(request: Request, step: Q, value: Q) {
  claim never panics

  var layout = Layout(), frame = [u8(0); frame_size]
  field = layout.add_scaled(request.position, request.width, request.sign, step) catch _ { return }

  _ = quantity_reads_back(field, edit frame, value)
  _ = ends_read_back(field, edit frame, is_lowest: true)
  adding_never_panics(edit layout, Offer.scaled(request, step))
}

type Places0 = Decimal(0)
type Places1 = Decimal(1)
type Places2 = Decimal(2)
type Places3 = Decimal(3)
type Places4 = Decimal(4)
type Places5 = Decimal(5)
type Places6 = Decimal(6)
type Places7 = Decimal(7)
type Places8 = Decimal(8)
type Places9 = Decimal(9)
type Places10 = Decimal(10)
type Places11 = Decimal(11)
type Places12 = Decimal(12)
type Places13 = Decimal(13)
type Places14 = Decimal(14)
type Places15 = Decimal(15)
type Places16 = Decimal(16)
type Places17 = Decimal(17)
type Places18 = Decimal(18)
