// Packs a cell's coordinates into one 64-bit key. A coordinate is the number of a label, and each
// dimension has its own run of bits for it.

pub const key_bits = 64

// No list is long enough to need more bits than this for its positions.
const max_field_bits = 56

type Shift = Int where 0 <= it < key_bits
type FieldBits = Int where 0 <= it <= max_field_bits

pub data Field { shift: Shift, bits: FieldBits } where shift + bits <= key_bits

// Returns the bits that it takes to number this many labels. A single label needs none.
pub fn bits_for(label_count: Size) -> FieldBits {
  claim label_count <= 1 << result
  claim result == 0 or label_count > 1 << (result - 1)

  max(label_count - 1, 0).bit_width()
}

// Returns fields with these widths, or none if they don't fit in a key.
pub fn lay_out(widths: [FieldBits]) -> List<Field>? {
  claim (result is none) == (widths.sum() > key_bits)
  claim if result is some(fields) {
    fields.size == widths.size and every i, field in fields { field.bits == widths[i] }
  }

  claim if result is some(fields) {
    every i in 0..fields.size {
      every j in 0..i { fields[i].is_apart_from(fields[j]) }
    }
  }

  var fields = List<Field>(), used = 0
  for at, bits in widths {
    invariant used == widths[..at].sum() and 0 <= used <= key_bits and fields.size == at
    invariant every i, field in fields {
      field.bits == widths[i] and field.shift + field.bits <= used
    }

    if used + bits > key_bits { return none }
    fields.push(Field { shift: if bits == 0 { 0 } else { used }, bits })
    used += bits
  }

  fields
}

// Whether each dimension has a field of its own, which can number all of its labels.
spec fn is_layout_for(fields: [Field], label_counts: [Size]) -> Bool {
  fields.size == label_counts.size and every i in 0..fields.size {
    label_counts[i] <= 1 << fields[i].bits
      and every j in 0..i { fields[i].is_apart_from(fields[j]) }
  }
}

spec fn is_too_wide(label_counts: [Size]) -> Bool {
  label_counts.map(count => bits_for(count)).sum() > 64
}

// Whether these dimensions fit in a key together. It makes no list, since a planner asks it often.
pub fn fits<T>(dimensions: [T], label_count: pure fn(T) -> Size) -> Bool {
  claim result == not is_too_wide(dimensions.map(each => label_count(each)))

  dimensions.sum(each => Int(bits_for(label_count(each)))) <= key_bits
}

// Returns the narrowest fields for dimensions with this many labels, or none if they don't fit.
pub fn tight_fields(label_counts: [Size]) -> List<Field>? {
  claim (result is none) == is_too_wide(label_counts)
  claim if result is some(fields) { is_layout_for(fields, label_counts) }

  lay_out(label_counts.map(count => bits_for(count)))
}

// Like tight_fields, but one dimension goes above the others and gets the spare bits. Keys stay as
// short as they can be, and the dimension that's growing seldom needs another layout.
pub fn open_fields(label_counts: [Size], growing: Int) -> List<Field>? {
  claim (result is none) == is_too_wide(label_counts)
  claim if result is some(fields) { is_layout_for(fields, label_counts) }

  var widths = label_counts.map(count => bits_for(count))
  needed = widths.remove(growing)
  widths.push(FieldBits((key_bits - widths.sum()).clamp(needed, max_field_bits)))
  var fields = try lay_out(widths)
  fields[growing..].rotate_right(1)
  fields
}

// Returns an Int that sorts as the key does. Flipping the top bit takes the same from every key.
pub inline fn sort_key(key: u64) -> Int {
  claim result == key + Int.min_value()

  Int.wrap(key) ^ Int.min_value()
}

pub fn Field.can_hold(self, coordinate: Int) -> Bool { 0 <= coordinate < 1 << @bits }

// Returns a coordinate's part of a key. The parts are combined with `|`.
pub inline fn Field.pack(self, coordinate: Int) -> u64 {
  require @can_hold(coordinate)

  // The shift loses no bit. It's left unchecked so that a loop of these can be vectorized.
  claim (result >> @shift) == coordinate

  u64(coordinate) <<% @shift
}

pub inline fn Field.unpack(self, key: u64) -> Int { Int((key >> @shift) & ((u64(1) << @bits) - 1)) }

pub fn Field.mask(self) -> u64 { ((u64(1) << @bits) - 1) << @shift }

pub spec fn Field.is_apart_from(self, other: Field) -> Bool {
  @shift + @bits <= other.shift or other.shift + other.bits <= @shift
}

// A coordinate that's packed into an unused field reads back the same.
pub proof fn coordinate_reads_back(field: Field, coordinate: Int, key: u64) {
  require field.can_hold(coordinate), field.unpack(key) == 0

  claim field.unpack(key | field.pack(coordinate)) == coordinate
}

// Packing one coordinate never changes another.
pub proof fn other_fields_are_kept(field: Field, coordinate: Int, other: Field, key: u64) {
  require field.can_hold(coordinate), field.is_apart_from(other)

  claim other.unpack(key | field.pack(coordinate)) == other.unpack(key)
}
