// Exact sums of products, one for each key.
//
// A sum is written in base 2^64 with signed digits, and each place has a map of its own. Every
// integer has just one such form, in which it fits in an Int exactly when its higher digits are all
// zero. Zeros take no slot, so there's usually only one map, and the order of the terms can't
// decide whether a sum overflows.

import ./blocks { Block, Figures }
import ./cell_map { CellMap }
import ./dense_sums { products_for }
import ./encoding { is_int }

const base: i128 = 0x1_0000_0000_0000_0000

pub type Sums { digits: List<CellMap> } where digits.size >= 1

// The condition of the maps' proofs.
spec fn Sums.were_fills_right(self) -> Bool {
  every digit in @digits { digit.were_fills_right }
}

// A key's whole sum.
spec fn Sums.figure(self, key: u64) -> Int { figure_from(@digits, key, 0) }

spec fn figure_from(digits: [CellMap], key: u64, place: Int) -> Int {
  require 0 <= place
  decreases digits.size - place

  if place >= digits.size { return 0 }
  digits[place].figure(key) + base * figure_from(digits, key, place + 1)
}

// What a digit of 1 is worth in this place.
spec fn weight(place: Int) -> Int {
  if place <= 0 { 1 } else { base * weight(place - 1) }
}

// A sum has a digit above its lowest exactly when it doesn't fit in an Int.
pub proof fn higher_digits_mean_overflow(sums: Sums, key: u64) {
  require sums.were_fills_right()

  claim is_int(sums.figure(key))
    == every place in 1..sums.digits.size { sums.digits[place].figure(key) == 0 }

  prove every digit in sums.digits { is_int(digit.figure(key)) } by {
    cell_map.figure_is_int(digit, key)
  }

  only_zeros_make_zero(sums.digits, key, 1)
}

pub fn Sums.new(seed: u64, room_for: Size = 0) -> Sums {
  claim result.were_fills_right() and every key: u64 { result.figure(key) == 0 }

  Sums { digits: [CellMap.new(seed, room_for, encoding.wide)] }
}

// With several digits, this supposes that all of them peaked together.
pub fn Sums.peak_bytes(self) -> Int { @digits.sum(digit => digit.peak_bytes) }

// Adds each product to its key's sum, times 2^(64 * place). Taking them in batches lets their cache
// misses overlap.
pub simd fn Sums.add_all(edit self, place: Size, keys: [u64], lefts: [Int], rights: [Int]) {
  require lefts.size == keys.size, rights.size == keys.size

  claim if @were_fills_right() {
    (old self).were_fills_right() and every key: u64 {
      @figure(key)
        == (old self).figure(key)
          + products_for(key, keys, lefts, rights, keys.size) * weight(place)
    }
  }

  @reach(place)
  spec reached = @digits
  edit digit = @digits[place]
  var carries = List<(u64, Int)>()
  for at, key in keys {
    invariant if digit.were_fills_right {
      reached[place].were_fills_right and every each: u64 {
        digit.figure(each) + base * carried(each, carries)
          == reached[place].figure(each) + products_for(each, keys, lefts, rights, at)
      }
    }

    digit.prefetch_ahead(keys, at)
    if rights[at] == 0 { continue }
    var carry = 0
    digit.update(key, before => {
      (low, high) = multiply_add(lefts[at], rights[at], before)
      carry = high
      low
    })

    if carry != 0 { carries.push((key, carry)) }
  }

  proof digit_changes(reached, @digits, place, 0)
  spec uncarried = self
  for at, (key, carry) in carries {
    invariant if @were_fills_right() {
      uncarried.were_fills_right() and every each: u64 {
        @figure(each) == uncarried.figure(each) + carried(each, carries[..at]) * weight(place + 1)
      }
    }

    @carry(place + 1, key, carry)
  }
}

// Adds the sums that aren't zero to figures that have none of their keys.
pub fn Sums.copy_to(self, edit figures: Figures) {
  for place, digit in @digits { figures.add(place, Block.of([digit.slots()], key => key)) }
}

fn Sums.carry(edit self, first_place: Size, key: u64, amount: Int) {
  claim if @were_fills_right() {
    (old self).were_fills_right() and every each: u64 {
      @figure(each)
        == (old self).figure(each) + if each == key { amount * weight(first_place) } else { 0 }
    }
  }

  var place = first_place, carry = amount
  while carry != 0 {
    invariant if @were_fills_right() {
      (old self).were_fills_right() and every each: u64 {
        @figure(each)
          == (old self).figure(each)
            + if each == key { amount * weight(first_place) - carry * weight(place) } else { 0 }
      }
    }

    @reach(place)
    spec reached = @digits
    (low, high) = multiply_add(carry, 1, @digits[place].get(key))
    @digits[place].set(key, low)
    proof digit_changes(reached, @digits, place, 0)
    prove weight(place + 1) == base * weight(place)
    carry = high
    place += 1
  }
}

fn Sums.reach(edit self, place: Size) {
  claim place < @digits.size and @were_fills_right() == (old self).were_fills_right()
  claim every key: u64 { @figure(key) == (old self).figure(key) }

  while @digits.size <= place { @digits.push(CellMap.new(@digits[0].seed, 0, encoding.wide)) }
}

// Returns the low and high digits of left * right + addend.
inline fn multiply_add(left: Int, right: Int, addend: Int) -> (Int, Int) {
  claim never panics
  claim result.0 + result.1 * base == left * right + addend
  claim (result.1 == 0) == (Int.min_value() <= left * right + addend <= Int.max_value())

  exact = i128(left) * right + addend
  high = (exact + base / 2) >> 64
  (Int(exact - high * base), Int(high))
}

spec fn carried(key: u64, carries: [(u64, Int)]) -> Int {
  carries.sum(carry => if carry.0 == key { carry.1 } else { 0 })
}

proof fn only_zeros_make_zero(digits: [CellMap], key: u64, start: Int) {
  require 0 <= start, every digit in digits { is_int(digit.figure(key)) }
  decreases digits.size - start

  claim (figure_from(digits, key, start) == 0)
    == every place in start..digits.size { digits[place].figure(key) == 0 }

  if start < digits.size { only_zeros_make_zero(digits, key, start + 1) }
}

proof fn digit_changes(before: [CellMap], after: [CellMap], changed: Int, start: Int) {
  require 0 <= start, 0 <= changed < before.size, after.size == before.size
  require every place in 0..before.size {
    place == changed or identical(after[place], before[place])
  }

  decreases before.size - start

  claim every key: u64 {
    growth = after[changed].figure(key) - before[changed].figure(key)
    figure_from(after, key, start)
      == figure_from(before, key, start)
        + if start <= changed { growth * weight(changed - start) } else { 0 }
  }

  if start < before.size { digit_changes(before, after, changed, start + 1) }
}
