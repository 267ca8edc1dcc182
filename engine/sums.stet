// Exact sums of products, one for each key.
//
// A sum is written in base 2^64 with signed digits, and each place has a map of its own. Every
// integer has just one such form, in which it fits in an Int exactly when its higher digits are all
// zero. Zeros take no slot, so there's usually only one map, and the order of the terms can't
// decide whether a sum overflows.

import ./blocks { Block, Figures }
import ./cell_map { CellMap }
import ./encoding

const base: i128 = 0x1_0000_0000_0000_0000

pub type Sums { digits: List<CellMap> } where digits.size >= 1

pub fn Sums.new(seed: u64, room_for: Size = 0) -> Sums {
  Sums { digits: [CellMap.new(seed, room_for, encoding.wide)] }
}

// With several digits, this supposes that all of them peaked together.
pub fn Sums.peak_bytes(self) -> Int { @digits.sum(digit => digit.peak_bytes) }

// Adds each product to its key's sum, times 2^(64 * place). Taking them in batches lets their cache
// misses overlap.
pub simd fn Sums.add_all(edit self, place: Size, keys: [u64], lefts: [Int], rights: [Int]) {
  require lefts.size == keys.size, rights.size == keys.size

  @reach(place)
  edit digit = @digits[place]
  var carries = List<(u64, Int)>()
  for at, key in keys {
    digit.prefetch_ahead(keys, at)
    if rights[at] == 0 { continue }
    var carry = 0
    digit.update(key, before => {
      (low, high) = multiply_add(lefts[at], rights[at], before)
      carry = high
      low
    })

    if carry != 0 { carries.push((key, carry)) }
  }

  for (key, carry) in carries { @carry(place + 1, key, carry) }
}

// Adds the sums that aren't zero to figures that have none of their keys.
pub fn Sums.copy_to(self, edit figures: Figures) {
  for place, digit in @digits { figures.add(place, Block.of([digit.slots()], key => key)) }
}

fn Sums.carry(edit self, first_place: Size, key: u64, amount: Int) {
  var place = first_place, carry = amount
  while carry != 0 {
    @reach(place)
    (low, high) = multiply_add(carry, 1, @digits[place].get(key))
    @digits[place].set(key, low)
    carry = high
    place += 1
  }
}

fn Sums.reach(edit self, place: Size) {
  while @digits.size <= place { @digits.push(CellMap.new(@digits[0].seed, 0, encoding.wide)) }
}

// Returns the low and high digits of left * right + addend.
inline fn multiply_add(left: Int, right: Int, addend: Int) -> (Int, Int) {
  claim never panics
  claim result.0 + result.1 * base == left * right + addend
  claim (result.1 == 0) == (Int.min_value() <= left * right + addend <= Int.max_value())

  exact = i128(left) * right + addend
  high = (exact + base / 2) >> 64
  (Int(exact - high * base), Int(high))
}
