// The claims are written in terms of these definitions, which go a bit at a time and are never
// compiled. They spell out the frame's 48 bits, so that a slip in `frame_bits` can't change the
// claims too.
part of railbits

pub spec fn bit_at(frame: [u8], bit: Int) -> Int { (Int(frame[bit / 8]) >> (7 - bit % 8)) % 2 }

pub spec fn IntField.holds(self, value: Int) -> Bool {
  count = 1 << @width
  if @sign is :signed { -count <= 2 * value < count } else { 0 <= value < count }
}

pub spec fn IntField.value_in(self, frame: [u8]) -> Int {
  range_list(0, @width).sum(i => @worth_of_bit(frame, i))
}

// Each bit counts twice as much as the next, and a sign bit counts against the rest.
pub spec fn IntField.worth_of_bit(self, frame: [u8], i: Int) -> Int {
  worth = bit_at(frame, @position + i) * (1 << (@width - 1 - i))
  if i == 0 and @sign is :signed { -worth } else { worth }
}

pub spec fn IntField.others_are_unchanged(self, before: [u8], after: [u8]) -> Bool {
  every bit in 0..48 {
    @position <= bit < @position + @width or bit_at(after, bit) == bit_at(before, bit)
  }
}

// The nearer of the two counts of steps that a value lies between, or the one that's farther from
// zero if they're equally near.
pub spec fn rounded(units: Int, step: Int) -> Int {
  if step <= 0 { return 0 }
  toward_zero = units / step
  left_over = units - toward_zero * step
  if 2 * left_over >= step {
    toward_zero + 1
  } else if -2 * left_over >= step {
    toward_zero - 1
  } else {
    toward_zero
  }
}

// Whether a step is positive, and a Decimal has room for every multiple that such a field holds.
pub spec fn is_usable_step(step: Int, width: Int, sign: Sign) -> Bool {
  step > 0 and 1 <= width <= 48 and match sign {
    :signed => -(1 << (width - 1)) * step >= Int.min_value()
    :unsigned => ((1 << width) - 1) * step <= Int.max_value()
  }
}

// Whether the frame stores the check that its other bits call for.
pub spec fn CheckField.is_right_in(self, frame: [u8]) -> Bool {
  @bits.value_in(frame) == Int(@number_before(frame, 48))
}

// The CRC's number, once it has taken every bit before `end` that's outside the check field.
pub spec fn CheckField.number_before(self, frame: [u8], end: Int) -> u64 {
  require frame.size == 6, 0 <= end <= 48
  decreases end

  claim result >> @bits.width == 0

  if end == 0 { return u64(@start) }
  bit = end - 1
  number = @number_before(frame, bit)
  if @bits.position <= bit < @bits.position + @bits.width { return number }
  @next_number(number, bit_at(frame, bit) == 1)
}

pub spec fn CheckField.next_number(self, number: u64, is_set: Bool) -> u64 {
  differs = is_set != (number >> (@bits.width - 1) == 1)
  shifted = (number <<% 1) & ((u64(1) << @bits.width) - 1)
  if differs { shifted ^ u64(@pattern) } else { shifted }
}

// Whether a check can have this width, and the number fits it, unsigned.
pub spec fn fits_check(number: Int, width: Int) -> Bool {
  1 <= width <= 16 and 0 <= number < 1 << width
}

pub spec fn Layout.is_taken(self, bit: Int) -> Bool { 0 <= bit < 48 and (@taken >> bit) & 1 == 1 }

pub spec fn Layout.has_room(self, position: Int, width: Int) -> Bool {
  width >= 1
    and position >= 0
    and position + width <= 48
    and every bit in position..position + width { not @is_taken(bit) }
}

// Whether an error says something true about why a field can't go here.
pub spec fn Layout.explains(self, error: LayoutError, position: Int, width: Int) -> Bool {
  match error {
    :no_bits => width < 1
    :outside_frame => position < 0 or position + width > 48
    :overlap(bit) => position <= bit < position + width
      and @is_taken(bit)
      and every earlier in position..bit { not @is_taken(earlier) }
    else => false
  }
}

// Whether the layout has all of the bits that it had before, and just these as well.
pub spec fn Layout.has_gained(self, before: Layout, position: Int, width: Int) -> Bool {
  every bit in 0..48 {
    @is_taken(bit) == (before.is_taken(bit) or position <= bit < position + width)
  }
}
