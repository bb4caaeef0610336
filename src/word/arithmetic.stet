// Negation, sums, products and shifts.
part of word

pub fn Word.negate(self) -> Word {
  claim result.value() == -@value()
  claim never panics

  Word { plus: @minus, minus: @plus }
}

// The exact sum is `word + carry * 3^30`.
pub data Sum { word: Word, carry: Digit }

pub fn Word.add(self, other: Word, carry: Digit = 0) -> Sum {
  claim result.word.value() + result.carry * 3.power(30) == @value() + other.value() + carry

  total = @widen().add(other.widen(), carry)
  prove total.fits_in(31) by bits
  proof meaning.worth_splits(total.plus, 30)
  proof meaning.worth_splits(total.minus, 30)
  Sum { word: word_at(total, 0), carry: word_at(total, word_size).digit(0) }
}

pub fn Word.subtract(self, other: Word) -> Sum {
  claim result.word.value() + result.carry * 3.power(30) == @value() - other.value()

  @add(other.negate())
}

// The exact product is `low + high * 3^30`.
pub data Product { low: Word, high: Word }

pub fn Word.multiply(self, other: Word) -> Product {
  claim result.low.value() + result.high.value() * 3.power(30) == @value() * other.value()

  // Each nonzero digit of the multiplier takes an addition, so use the word that has fewer.
  is_sparser = (@plus | @minus).count_ones() < (other.plus | other.minus).count_ones()
  (dense, sparse) = if is_sparser { (other, self) } else { (self, other) }
  total = dense.widen().multiply(sparse.widen())
  proof meaning.worth_splits(total.plus, 30)
  proof meaning.worth_splits(total.minus, 30)
  Product { low: word_at(total, 0), high: word_at(total, word_size) }
}

// Multiplies by 3^places, and loses the digits that leave the word.
pub fn Word.shift_left(self, places: Int) -> Word {
  require places >= 0
  claim (@value() * 3.power(places) - result.value()) % 3.power(30) == 0

  if places >= word_size {
    proof power_of_sum(3, 30, places - 30)
    return Word.zero()
  }

  proof shift_loses_high_bits(@plus, places)
  proof shift_loses_high_bits(@minus, places)
  Word { plus: (@plus <<% places) & all_digits, minus: (@minus <<% places) & all_digits }
}

// Returns the nearest integer to the value divided by 3^places. The digits that are dropped add up
// to less than a half, so there's nothing to round, and never a tie.
pub fn Word.shift_right(self, places: Int) -> Word {
  require places >= 0
  claim 2 * (@value() - result.value() * 3.power(places)) < 3.power(places)
  claim 2 * (result.value() * 3.power(places) - @value()) < 3.power(places)

  proof meaning.worth_splits(@plus, places)
  proof meaning.worth_splits(@minus, places)
  proof meaning.worth_is_bounded(Int(@plus) % (1 << places), places)
  proof meaning.worth_is_bounded(Int(@minus) % (1 << places), places)
  if places >= word_size { return Word.zero() }
  Word { plus: @plus >> places, minus: @minus >> places }
}

// The rest is for proofs.

proof fn shift_loses_high_bits(mask: u32, places: Int) {
  require mask <= all_digits, 0 <= places < 30
  claim worth(mask) * 3.power(places)
    == worth((mask <<% places) & all_digits) + 3.power(30) * worth(mask >> (30 - places))

  shifted = u64(mask) <<% places
  meaning.shift_scales(mask, places)
  meaning.worth_splits(shifted, 30)
  prove shifted / (1 << 30) == mask >> (30 - places) by bits
}
