// Exact sums of products, one for each key.
//
// A sum is written in base 2^64 with signed digits, and each place has a map of its own. Every
// integer has just one such form, in which it fits in an Int exactly when its higher digits are all
// zero. Zeros take no slot, so there's usually only one map, and the order of the terms can't
// decide whether a sum overflows.

import ./cell_map { CellMap }
import ./encoding
import ./pieces

const base: i128 = 0x1_0000_0000_0000_0000

// A product that belongs to a key's sum.
pub data Term { key: u64, left: Int, right: Int }

// `dropped_bytes` is the peak of the maps that trim has removed.
pub type Sums { pub readonly digits: List<CellMap>, dropped_bytes: Int = 0 } where digits.size >= 1

pub fn Sums.new(seed: u64, room_for: Size = 0) -> Sums {
  Sums { digits: [CellMap.new(seed, room_for, encoding.wide)] }
}

// Returns the number of slots in use.
pub fn Sums.size(self) -> Int { @digits.sum(digit => Int(digit.size)) }

pub fn Sums.bytes(self) -> Int { @digits.sum(digit => digit.bytes()) }

// With several digits, this supposes that all of them peaked together.
pub fn Sums.peak_bytes(self) -> Int { @dropped_bytes + @digits.sum(digit => digit.peak_bytes) }

// Adds each term's product, times 2^(64 * place). Taking terms in batches lets their cache misses
// overlap.
pub simd fn Sums.add_all(edit self, place: Size, terms: [Term]) {
  @reach(place)
  edit digit = @digits[place]
  var carries = List<(u64, Int)>()
  for at, term in terms {
    digit.prefetch_ahead(terms, at, later => later.key)
    var carry = 0
    digit.update(term.key, before => {
      (low, high) = multiply_add(term.left, term.right, before)
      carry = high
      low
    })

    if carry != 0 { carries.push((term.key, carry)) }
  }

  for (key, carry) in carries { @carry(place + 1, key, carry) }
}

// Gives back the slots and the places that were only needed by sums that have since canceled.
pub fn Sums.trim(edit self) {
  while @digits.size > 1 and @digits[@digits.size - 1].size == 0 {
    @dropped_bytes += @digits.remove(@digits.size - 1).peak_bytes
  }

  for at in 0..@digits.size { @digits[at].shrink_to_fit() }
}

// Calls `visit` at least once for each key whose sum doesn't fit in an Int.
pub fn Sums.each_overflow(self, visit: fn(u64)) {
  for digit in @digits[1..] { pieces.each_cell([digit.slots()], (key, _) => visit(key)) }
}

pub fn Sums.into_ints(take self) -> CellMap {
  require @digits.size == 1

  var digits = take @digits
  digits.remove(0)
}

fn Sums.carry(edit self, first_place: Size, key: u64, amount: Int) {
  var place = first_place, carry = amount
  while carry != 0 {
    @reach(place)
    (low, high) = multiply_add(carry, 1, @digits[place].get(key))
    @digits[place].set(key, low)
    carry = high
    place += 1
  }
}

fn Sums.reach(edit self, place: Size) {
  while @digits.size <= place { @digits.push(CellMap.new(@digits[0].seed, 0, encoding.wide)) }
}

// Returns the low and high digits of left * right + addend.
inline fn multiply_add(left: Int, right: Int, addend: Int) -> (Int, Int) {
  claim never panics
  claim result.0 + result.1 * base == left * right + addend
  claim (result.1 == 0) == (Int.min_value() <= left * right + addend <= Int.max_value())

  exact = i128(left) * right + addend
  high = (exact + base / 2) >> 64
  (Int(exact - high * base), Int(high))
}
