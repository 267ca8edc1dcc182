// Turns a batch of stored keys into the keys that a join needs, a column at a time. Labels are
// translated on the way, so a table never has to be put into another layout first.

import ./encoding { word_bytes }
import ./heap
import ./packing { Field }
import ./pieces { Pick }

// Stands in a translation for a label whose cells are left out.
pub const unmatched = -1

// Where an operand keeps its coordinates on one axis, which has `label_count` shared ones.
pub data Column {
  axis: Int,
  label_count: Size,
  field: Field,
  // The shared coordinate for each stored one, or none if they're the same.
  translation: [Int]? = none,
}

// Leaves out the cells that have an unmatched label. An axis with only one label that's matched
// goes into `pick`, which is tested as the slots are read.
pub type Filter { pub readonly pick: Pick = Pick {}, tests: List<Test> = [] }

type Test { field: Field, is_matched: List<Bool> }

pub fn Filter.of(columns: [Column]) -> Filter {
  var filter = Filter {}
  for column in columns {
    translation = column.translation else continue
    if translation.size == column.label_count { continue }
    if column.label_count == 1 and translation.find(0) is some(stored) {
      filter.pick.mask |= column.field.mask()
      filter.pick.bits |= column.field.pack(stored)
    } else {
      is_matched = translation.map(shared => shared != unmatched)
      filter.tests.push(Test { field: column.field, is_matched })
    }
  }

  filter
}

// Whether all of a cell's labels are matched.
pub inline fn Filter.passes(self, key: u64) -> Bool {
  (key & @pick.mask) == @pick.bits and @tests.all(test => test.is_matched[test.field.unpack(key)])
}

// Moves the picked cells that pass the tests to the front, and returns how many there are.
pub fn Filter.apply(self, edit keys: [u64], edit values: [Int]) -> Int {
  var count = keys.size
  for test in @tests { count = test.apply(edit keys[..count], edit values[..count]) }
  count
}

fn Test.apply(self, edit keys: [u64], edit values: [Int]) -> Int {
  require values.size == keys.size

  var count = 0
  for at in 0..keys.size {
    key = keys[at]
    (keys[count], values[count]) = (key, values[at])
    count += Int(@is_matched[@field.unpack(key)])
  }

  count
}

// Makes keys in one layout from those of cells in another, which have to be matched.
pub type Rekeying { moves: List<Move> }

// `parts` has each stored coordinate's part of the new key, or none if it isn't renumbered.
type Move { source: Field, target: Field, parts: List<u64>? }

// Axes that only one of the layouts has are left out.
pub fn Rekeying.new(sources: [Column], targets: [Column]) -> Rekeying {
  var moves = List<Move>()
  for target in targets {
    source = sources.first_where(column => column.axis == target.axis) else continue
    if target.field.bits > 0 { moves.push(Move.new(source, target)) }
  }

  Rekeying { moves }
}

fn Move.new(source: Column, target: Column) -> Move {
  var move = Move { source: source.field, target: target.field, parts: none }
  if source.is_shared_numbering() and target.is_shared_numbering() { return move }

  var parts = List.filled(target.label_count, u64(0))
  target.each_label((stored, shared) => { parts[shared] = target.field.pack(stored) })
  move.parts = if source.translation is some(translation) {
    translation.map(shared => if shared == unmatched { 0 } else { parts[shared] })
  } else {
    parts
  }

  move
}

fn Column.is_shared_numbering(self) -> Bool {
  translation = @translation else return true
  @label_count.all_below(at => translation[at] == at)
}

// Calls `visit` with the stored and shared coordinates of each label that's matched.
fn Column.each_label(self, visit: fn(Int, Int)) {
  if @translation is some(translation) {
    for stored, shared in translation {
      if shared != unmatched { visit(stored, shared) }
    }
  } else {
    for shared in 0..@label_count { visit(shared, shared) }
  }
}

pub simd fn Rekeying.apply(self, keys: [u64], edit new_keys: [u64]) {
  require new_keys.size == keys.size

  new_keys.fill(0)
  for move in @moves {
    (source, target) = (move.source, move.target)
    if move.parts is some(parts) {
      for at, key in keys { new_keys[at] |= parts[source.unpack(key)] }
    } else {
      for at, key in keys { new_keys[at] |= target.pack(source.unpack(key)) }
    }
  }
}

// Returns the most memory that a join's filter and its two rekeyings take to read these columns.
pub fn reading_bytes(columns: [Column]) -> Int {
  columns.sum(column => {
    stored = column.translation?.size else 0
    heap.list(stored, 1)
      + 2 * heap.list(stored, word_bytes)
      + heap.list(column.label_count, word_bytes)
  })
}

// Returns columns for these axes with the narrowest fields, the first in the lowest bits.
pub fn laid_out(columns: [Column]) -> List<Column> {
  from constants

  fields = packing.tight_fields(columns.map(column => column.label_count))
    else panic("a step that's too wide is refused before any join")

  List.filled_by(columns.size, at => {
    Column { axis: columns[at].axis, label_count: columns[at].label_count, field: fields[at] }
  })
}

pub fn key_bits(columns: [Column]) -> Int { columns.sum(column => Int(column.field.bits)) }

pub fn has_axis(columns: [Column], axis: Int) -> Bool { columns.any(column => column.axis == axis) }
