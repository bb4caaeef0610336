// The adder. It works on 64 digits at once, which leaves room for a word's carry, and for the whole
// product of two words.
import ./meaning { low_bits, worth }

// The masks mean what a Word's do.
pub type Wide { pub readonly plus: u64, pub readonly minus: u64 }
  claim @plus & @minus == 0

pub inline fn Wide.new(plus: u64, minus: u64) -> Wide {
  proved require plus & minus == 0

  Wide { plus, minus }
}

// Adds each pair of digits by itself, and drops the carries.
pub inline fn Wide.add_digits(self, other: Wide) -> Wide {
  differ = (@plus | other.minus) ^ (@minus | other.plus)
  Wide { plus: (@minus | other.minus) ^ differ, minus: (@plus | other.plus) ^ differ }
}

// Adds with no loop and no branch. `carry` goes into the lowest digit.
pub inline fn Wide.add(self, other: Wide, carry: Int = 0) -> Wide {
  proved require -1 <= carry <= 1
  claim if @fits_in(62) and other.fits_in(62) { result.value() == @value() + other.value() + carry }
  claim every size in 0..62 {
    if @fits_in(size) and other.fits_in(size) { result.fits_in(size + 1) }
  } by bits

  carries = @carries(other, carry)
  total = @add_digits(other).add_digits(carries)
  prove every i in 0..63 { column_adds_up(self, other, carries, total, i) } by bits
  prove carries.digit(0) == carry by bits
  prove if @fits_in(62) and other.fits_in(62) { total.fits_in(63) and carries.fits_in(63) } by bits
  prove if @fits_in(62) and other.fits_in(62) {
    total.value() == @value() + other.value() + carry
  } by {
    columns_add_up(self, other, carries, total, 0)
  }

  total
}

// Returns the carry into each column of a sum.
//
// Carries of two signs can't ripple through a binary adder, so they're split. First each column
// whose digits add up to less than zero borrows from the next, which leaves it holding 0, 1 or 2.
// Once it has paid its neighbor's borrow, a column that holds 2 starts a carry of one, a column
// that holds 1 passes one on, and any other stops it. That's just how binary carries move, so one
// binary addition finds them all.
inline fn Wide.carries(self, other: Wide, carry: Int) -> Wide {
  columns = @add_digits(other)  // Here a column that holds 2 shows as minus one.
  negative = (@minus | other.minus) & ~(@plus | other.plus)
  borrows = (negative <<% 1) | u64(Int(carry < 0))

  starts = columns.minus & ~borrows
  starts_or_passes = columns.minus | (columns.plus & ~borrows)
  ones = (starts +% starts_or_passes +% u64(Int(carry > 0))) ^ starts ^ starts_or_passes
  Wide { plus: ones & ~borrows, minus: borrows & ~ones }
}

// Long multiplication, with one whole-word addition for each nonzero digit of the multiplier.
pub fn Wide.multiply(self, multiplier: Wide) -> Wide {
  proved require @fits_in(30), multiplier.fits_in(30)
  claim result.value() == @value() * multiplier.value()
  claim result.fits_in(60)

  var total = Wide { plus: 0, minus: 0 }, remaining = multiplier.plus | multiplier.minus
  spec var done = 0
  while remaining != 0 {
    // Each addition gains at most a digit, so the total never outgrows the adder.
    invariant 0 <= done <= 30 and total.fits_in(30 + done)

    // The total is the product with the multiplier's lowest `done` digits,
    invariant total.value() == @value() * multiplier.value_below(done)

    // and the nonzero digits above those remain.
    invariant remaining == (multiplier.plus | multiplier.minus) & ~low_bits(done)
    decreases remaining

    position = remaining.trailing_zeros()
    proof zeros_add_nothing(multiplier, done, remaining)
    proof highest_digit_splits(multiplier, position)
    total = total.add(@partial_product(multiplier, position))
    remaining &= remaining - 1
    spec done = position + 1
  }

  prove multiplier.plus & low_bits(done) == multiplier.plus by bits
  prove multiplier.minus & low_bits(done) == multiplier.minus by bits
  total
}

// The product with one nonzero digit of the multiplier. It's negated without a branch, which random
// digits would make hard to predict.
inline fn Wide.partial_product(self, multiplier: Wide, position: Int) -> Wide {
  proved require 0 <= position < 30, @fits_in(30), multiplier.digit(position) != 0
  claim result.value() == @value() * multiplier.digit(position) * 3.power(position)
  claim result.fits_in(30 + position) by bits

  flips = (@plus | @minus) & (0 -% ((multiplier.minus >> position) & 1))
  signed = Wide { plus: @plus ^ flips, minus: @minus ^ flips }
  prove signed.value() == @value() * multiplier.digit(position) by {
    prove if multiplier.digit(position) > 0 {
      signed.plus == @plus and signed.minus == @minus
    } by bits

    prove if multiplier.digit(position) < 0 {
      signed.plus == @minus and signed.minus == @plus
    } by bits
  }

  signed.shift_left(position)
}

inline fn Wide.shift_left(self, places: Int) -> Wide {
  proved require 0 <= places < 30, @fits_in(30)
  claim result.value() == @value() * 3.power(places)

  proof meaning.shift_scales(@plus, places)
  proof meaning.shift_scales(@minus, places)
  Wide { plus: @plus <<% places, minus: @minus <<% places }
}

// The rest is for proofs.

pub spec fn Wide.value(self) -> Int { worth(@plus) - worth(@minus) }

pub spec fn Wide.fits_in(self, size: Int) -> Bool {
  0 <= size < 64 and (@plus | @minus) >> size == 0
}

spec fn Wide.digit(self, i: Int) -> Int {
  if 0 <= i < 64 { Int((@plus >> i) & 1) - Int((@minus >> i) & 1) } else { 0 }
}

spec fn Wide.value_from(self, i: Int) -> Int {
  if 0 <= i < 64 { worth(@plus >> i) - worth(@minus >> i) } else { 0 }
}

// One column of a sum, as it's done on paper.
spec fn column_adds_up(a: Wide, b: Wide, carries: Wide, total: Wide, i: Int) -> Bool {
  a.digit(i) + b.digit(i) + carries.digit(i) == total.digit(i) + 3 * carries.digit(i + 1)
}

proof fn lowest_digit_splits(wide: Wide, i: Int) {
  require 0 <= i < 63
  claim wide.value_from(i) == wide.digit(i) + 3 * wide.value_from(i + 1)

  // In each mask, a further shift is a halving, which is how `worth` recurses.
  prove wide.plus >> (i + 1) == (wide.plus >> i) / 2 by bits
  prove wide.minus >> (i + 1) == (wide.minus >> i) / 2 by bits
}

proof fn columns_add_up(a: Wide, b: Wide, carries: Wide, total: Wide, from: Int) {
  require a.fits_in(63), b.fits_in(63), carries.fits_in(63), total.fits_in(63), 0 <= from <= 63
  require every i in 0..63 { column_adds_up(a, b, carries, total, i) }
  claim total.value_from(from) == a.value_from(from) + b.value_from(from) + carries.digit(from)
  decreases 63 - from

  if from < 63 {
    columns_add_up(a, b, carries, total, from + 1)

    // Each number is this column's digit and three times the rest.
    lowest_digit_splits(a, from)
    lowest_digit_splits(b, from)      // The same for b,
    lowest_digit_splits(total, from)  // and for the total.
  }
}

// What the lowest i digits are worth.
spec fn Wide.value_below(self, i: Int) -> Int {
  worth(@plus & low_bits(i)) - worth(@minus & low_bits(i))
}

proof fn highest_digit_splits(wide: Wide, i: Int) {
  require 0 <= i < 30
  claim wide.value_below(i + 1) == wide.value_below(i) + wide.digit(i) * 3.power(i)

  meaning.highest_bit_splits(wide.plus, i)
  meaning.highest_bit_splits(wide.minus, i)
}

// The digits between `done` and the next nonzero one can be skipped.
proof fn zeros_add_nothing(wide: Wide, done: Int, remaining: u64) {
  require wide.fits_in(30), 0 <= done <= 30
  require remaining != 0, remaining == (wide.plus | wide.minus) & ~low_bits(done)

  spec next = remaining.trailing_zeros()
  claim done <= next < 30 and wide.digit(next) != 0 by bits
  claim remaining & (remaining -% 1) == (wide.plus | wide.minus) & ~low_bits(next + 1) by bits
  claim wide.value_below(next) == wide.value_below(done)

  prove wide.plus & low_bits(next) == wide.plus & low_bits(done) by bits
  prove wide.minus & low_bits(next) == wide.minus & low_bits(done) by bits
}
