// What a mask is worth, and the lemmas that the claims about words need. None of this is compiled.

// The sum of 3^i for each bit i: the mask's binary numeral, read in base three.
pub spec fn worth(mask: Int) -> Int {
  claim result >= 0

  if mask <= 0 { 0 } else { mask % 2 + 3 * worth(mask / 2) }
}

// A mask is worth its low bits, and the rest scaled up.
pub proof fn worth_splits(mask: Int, places: Int) {
  require mask >= 0, places >= 0
  claim worth(mask) == worth(mask % (1 << places)) + 3.power(places) * worth(mask / (1 << places))
  decreases places

  if places > 0 {
    worth_splits(mask / 2, places - 1)
    prove (mask / 2) / (1 << (places - 1)) == mask / (1 << places)
  }
}

// All the bits below a place are worth less than half of that place.
pub proof fn worth_is_bounded(mask: Int, places: Int) {
  require places >= 0, 0 <= mask < 1 << places
  claim 2 * worth(mask) < 3.power(places)
  decreases places

  if places > 0 { worth_is_bounded(mask / 2, places - 1) }
}

pub proof fn worth_rises(smaller: Int, larger: Int) {
  require 0 <= smaller < larger
  claim worth(smaller) < worth(larger)
  decreases larger

  if smaller / 2 < larger / 2 { worth_rises(smaller / 2, larger / 2) }
}

// Two pairs of masks that stand for one number are the same. The lowest digits have to agree, since
// the rest is a multiple of three.
pub proof fn masks_are_unique(plus: u32, minus: u32, other_plus: u32, other_minus: u32) {
  require plus & minus == 0, other_plus & other_minus == 0
  require worth(plus) - worth(minus) == worth(other_plus) - worth(other_minus)
  claim plus == other_plus and minus == other_minus
  decreases plus + minus + other_plus + other_minus

  if plus + minus + other_plus + other_minus > 0 {
    prove plus % 2 + minus % 2 <= 1 and (plus / 2) & (minus / 2) == 0 by bits
    prove other_plus % 2 + other_minus % 2 <= 1
      and (other_plus / 2) & (other_minus / 2) == 0 by bits
    masks_are_unique(plus / 2, minus / 2, other_plus / 2, other_minus / 2)
  }
}

// The positions where the first pair of masks has the higher digit.
spec fn higher_at(plus: u32, minus: u32, other_plus: u32, other_minus: u32) -> u32 {
  (plus & ~other_plus) | (other_minus & ~minus)
}

// Of two numbers, the larger is the one that's higher at the highest digit where they differ.
pub proof fn highest_difference_decides(plus: u32, minus: u32, other_plus: u32, other_minus: u32) {
  require plus & minus == 0, other_plus & other_minus == 0

  spec higher = higher_at(plus, minus, other_plus, other_minus)
  spec lower = higher_at(other_plus, other_minus, plus, minus)
  spec difference = worth(plus) - worth(minus) - (worth(other_plus) - worth(other_minus))
  claim (higher > lower) == (difference > 0) and (higher < lower) == (difference < 0)

  decreases plus + minus + other_plus + other_minus

  if plus + minus + other_plus + other_minus > 0 {
    highest_difference_decides(plus / 2, minus / 2, other_plus / 2, other_minus / 2)
    prove higher / 2 == higher_at(plus / 2, minus / 2, other_plus / 2, other_minus / 2) by bits
    prove lower / 2 == higher_at(other_plus / 2, other_minus / 2, plus / 2, minus / 2) by bits

    lowest = Int(plus % 2) - Int(minus % 2) - (Int(other_plus % 2) - Int(other_minus % 2))
    prove (higher % 2 == 1) == (lowest > 0) and (lower % 2 == 1) == (lowest < 0) by bits
  }
}

pub spec fn low_bits(count: Int) -> u64 {
  if 0 <= count < 64 { (u64(1) <<% count) -% 1 } else { 0 }
}

pub proof fn shift_scales(mask: u64, places: Int) {
  require mask >> 30 == 0, 0 <= places < 30
  claim worth(mask <<% places) == worth(mask) * 3.power(places)

  prove (mask <<% places) >> places == mask by bits
  prove (mask <<% places) & low_bits(places) == 0 by bits

  mask_splits(mask <<% places, places)
}

proof fn mask_splits(mask: u64, places: Int) {
  require 0 <= places < 64
  claim worth(mask) == worth(mask & low_bits(places)) + 3.power(places) * worth(mask >> places)

  worth_splits(mask, places)
}

pub proof fn highest_bit_splits(mask: u64, i: Int) {
  require 0 <= i < 30
  claim worth(mask & low_bits(i + 1))
    == worth(mask & low_bits(i)) + 3.power(i) * Int((mask >> i) & 1)

  mask_splits(mask & low_bits(i + 1), i)
  prove mask & low_bits(i + 1) & low_bits(i) == mask & low_bits(i) by bits
  prove (mask & low_bits(i + 1)) >> i == (mask >> i) & 1 by bits
}
