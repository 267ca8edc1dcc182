// Cells that are only read in order, such as a step's result, stored with no vacant slots.

import ./encoding { Cell, Encoding, word_bytes }
import ./pieces { Piece }

// `keys` and `magnitudes` have every bit that's set in any of the cells' keys and magnitudes.
pub type Block {
  words: List<u64>,
  encoding: Encoding,
  pub readonly keys: u64,
  pub readonly magnitudes: u64,
}

// `write` has to put `size` cells in the words, none of them zero.
pub inline fn Block.new(
  size: Int,
  keys: u64,
  magnitudes: u64,
  write: fn(edit [u64], Encoding),
) -> Block {
  slot = encoding.fitting(keys, magnitudes)
  var words = List.filled(size * slot.step(), u64(0))
  write(edit words, slot)
  Block { words, encoding: slot, keys, magnitudes }
}

// `each_cell` has to visit the same cells both times that it's called: once to find how many words
// they need, and once to write them.
inline fn Block.gathered(each_cell: fn(fn(Cell))) -> Block {
  var size = 0, keys: u64 = 0, magnitudes: u64 = 0
  each_cell(cell => {
    size += 1
    keys |= cell.key
    magnitudes |= encoding.magnitude(cell.value)
  })

  Block.new(size, keys, magnitudes, (edit words, slot) => {
    var at = 0
    each_cell(cell => {
      slot.write(edit words, at, cell)
      at += slot.step()
    })
  })
}

// Copies cells. `rekey` may give them other keys, and is called twice for each.
pub inline fn Block.of(cells: [Piece], rekey: fn(u64) -> u64) -> Block {
  Block.gathered(visit => {
    pieces.each_cell(cells, (key, value) => visit(Cell { key: rekey(key), value }))
  })
}

// None of the cells may be zero.
pub fn Block.of_cells(cells: [Cell]) -> Block {
  Block.gathered(visit => {
    for cell in cells { visit(cell) }
  })
}

pub spec fn Block.cells(self) -> [Cell] { @encoding.cells(@words) }

pub fn Block.size(self) -> Int { @words.size >> @encoding.extra }

pub inline fn Block.cell(self, at: Int) -> Cell { @encoding.read(@words, at << @encoding.extra) }

pub fn Block.bytes(self) -> Int { @words.size * word_bytes }

pub fn bytes_of(blocks: [Block]) -> Int { blocks.sum(block => block.bytes()) }

pub fn pieces_of(blocks: [Block]) -> List<Piece> {
  blocks.map(block => Piece { words: block.words, encoding: block.encoding, is_full: true })
}

// Exact figures, in the form that Sums uses: signed digits in base 2^64, with blocks for each
// place. The last place is empty only if it's the first.
pub type Figures { pub readonly digits: List<List<Block>> = [[]] } where digits.size >= 1

pub fn Figures.new() -> Figures { Figures {} }

pub fn Figures.add(edit self, place: Size, take block: Block) {
  if block.size() == 0 { return }
  while @digits.size <= place { @digits.push([]) }
  @digits[place].push(block)
}

pub fn Figures.append(edit self, take more: Figures) {
  for place, digit in take more.digits {
    for block in take digit { @add(place, block) }
  }
}

// Returns the cells of each place.
pub fn Figures.pieces(self) -> List<List<Piece>> { @digits.map(digit => pieces_of(digit)) }

// Returns the number of slots, of which a figure that doesn't fit in an Int may take several.
pub fn Figures.size(self) -> Int { @digits.sum(digit => digit.sum(block => block.size())) }

pub fn Figures.bytes(self) -> Int { @digits.sum(digit => digit.sum(block => block.bytes())) }

// Returns at least one cell for each key whose figure doesn't fit in an Int.
pub fn Figures.overflows(self) -> List<Piece> { @digits[1..].flat_map(digit => pieces_of(digit)) }

pub fn Figures.into_ints(take self) -> List<Block> {
  require @digits.size == 1

  var digits = take @digits
  digits.remove(0)
}
