// The adder. It works on 64 digits at once, which leaves room for a word's carry, and for the whole
// product of two words.

// The masks mean what a Word's do.
pub type Wide { pub readonly plus: u64, pub readonly minus: u64 }
  claim @plus & @minus == 0

pub inline fn Wide.new(plus: u64, minus: u64) -> Wide {
  proved require plus & minus == 0

  Wide { plus, minus }
}

// Adds each pair of digits by itself, and drops the carries.
pub inline fn Wide.add_digits(self, other: Wide) -> Wide {
  differ = (@plus | other.minus) ^ (@minus | other.plus)
  Wide { plus: (@minus | other.minus) ^ differ, minus: (@plus | other.plus) ^ differ }
}

// Adds with no loop and no branch. `carry` goes into the lowest digit, and the highest's is lost.
//
// Carries of two signs can't ripple through a binary adder, so they're split. First each column
// whose digits add up to less than zero borrows from the next, which leaves it holding 0, 1 or 2.
// Once it has paid its neighbor's borrow, a column that holds 2 starts a carry of one, a column
// that holds 1 passes one on, and any other stops it. That's just how binary carries move, so one
// binary addition finds them all.
pub inline fn Wide.add(self, other: Wide, carry: Int = 0) -> Wide {
  columns = @add_digits(other)  // Here a column that holds 2 shows as minus one.
  negative = (@minus | other.minus) & ~(@plus | other.plus)
  borrows = (negative <<% 1) | u64(Int(carry < 0))

  starts = columns.minus & ~borrows
  starts_or_passes = columns.minus | (columns.plus & ~borrows)
  carries = (starts +% starts_or_passes +% u64(Int(carry > 0))) ^ starts ^ starts_or_passes

  columns.add_digits(Wide { plus: carries & ~borrows, minus: borrows & ~carries })
}

// Long multiplication, with one whole-word addition for each nonzero digit of the multiplier.
pub fn Wide.multiply(self, multiplier: Wide) -> Wide {
  var total = Wide { plus: 0, minus: 0 }, remaining = multiplier.plus | multiplier.minus
  while remaining != 0 {
    decreases remaining

    position = remaining.trailing_zeros()
    total = total.add(@partial_product(multiplier, position))
    remaining &= remaining - 1
  }

  total
}

// The product with one nonzero digit of the multiplier. It's negated without a branch, which random
// digits would make hard to predict.
inline fn Wide.partial_product(self, multiplier: Wide, position: Int) -> Wide {
  require 0 <= position < 64

  flips = (@plus | @minus) & (0 -% ((multiplier.minus >> position) & 1))
  Wide { plus: (@plus ^ flips) <<% position, minus: (@minus ^ flips) <<% position }
}
