// Scans one side of a join against the other's index, and adds up the products on several cores.
//
// No two lanes may write to the same sum. So if there are few output keys, each lane takes some of
// the slots and has sums of its own, which are added together at the end. If there are many, the
// cells are first grouped by the top bits of their output keys, and each lane takes whole groups.

import parallel
import splitmix
import ./blocks { Figures }
import ./dense_sums { DenseSums }
import ./grouping { Grouped }
import ./index { Index, Reader }
import ./pieces { Piece, batch_size }
import ./rows { Column, Filter, Rekeying }
import ./sums { Sums }

// Dense sums for a range of this many bits stay in a core's cache, or else nearly do.
const best_range_bits = 14
const max_range_bits = 18

// Dense sums are used if each product comes to at most this many that are held, and read back.
const max_held_per_product = 4
const max_read_per_product = 64

// With this many bits of groups, lanes get about equal work even if the cells are uneven.
const min_group_bits = 6

// Lanes only get sums of their own if each makes at least this many products for every output key.
// Adding the lanes' sums together is then a small part of the work.
const min_products_per_key = 8

// Skipping this many words of slots takes about as long as one product.
const words_per_product = 8

pub data Scan {
  // The scanned side's cells for each digit, how they're laid out, and a limit on their number.
  digits: List<List<Piece>>,
  columns: [Column],
  size: Int,
  // The other side's index for each digit, and the layout of its keys.
  indexes: [Index],
  join: [Column],
  // The scanned side's axes have to be at the top of the output keys.
  output: [Column],
  // For hashed sums: a seed that nothing before has used, and how many to make room for.
  seed: u64,
  room: Int,
}

// `scratch_bytes` is the memory that was needed besides the figures, as if all of it at once.
pub data Summed { figures: Figures = Figures.new(), products: Int = 0, scratch_bytes: Int = 0 }

pub fn Scan.sum(self) -> Summed {
  // The work is about the number of products.
  work =
    @size * (@indexes.map(index => index.fan_out()).max() else panic("there is always a digit"))
  if work == 0 { return Summed {} }

  words = @digits.sum(cells => pieces.word_count(cells))
  lanes = pieces.lanes_for(work + words / words_per_product)
  key_bits = rows.key_bits(@output)
  scanned_bits = rows.key_bits(@output.filter(column => rows.has_axis(@columns, column.axis)))
  group_bits =
    min((key_bits - best_range_bits).clamp(min_group_bits, grouping.max_group_bits), scanned_bits)

  separate_lanes = if key_bits > max_range_bits {
    1
  } else {
    ((work >> key_bits) / min_products_per_key).clamp(1, lanes)
  }

  if separate_lanes < min(lanes, 1 << group_bits) { return @sum_in_groups(group_bits, work) }
  all = @sum_separately(separate_lanes, work)
  if separate_lanes == 1 { all } else { @add_together(all) }
}

// With several lanes, a key may have figures from each.
fn Scan.sum_separately(self, lanes: Int, work: Int) -> Summed {
  reader = Reader.new(@columns, @join, @output)
  key_bits = rows.key_bits(@output)
  is_dense = @is_dense(key_bits, held: lanes, ranges: lanes, work)
  shares = @digits.map(cells => pieces.share_out(cells, lanes))
  combined(parallel.filled_by(lanes, number => {
    var lane = Lane.new(if is_dense { key_bits } else { none })
    digits = shares.map(each => copy each.get(number) else List<Piece>())
    lane.add_up(self, reader, digits, first_key: 0, room: @room)
    lane.finish()
  }))
}

// To add the lanes' sums together is to join them with the number 1.
fn Scan.add_together(self, all: Summed) -> Summed {
  size = all.figures.size()
  one = [Index.factors([1])]
  together = Scan {
    digits: all.figures.pieces(),
    columns: @output,
    size,
    indexes: one,
    join: [],
    output: @output,
    seed: splitmix.mix(@seed),
    room: min(@room, size),
  }

  merged = together.sum_separately(1, size)
  scratch_bytes = all.scratch_bytes + all.figures.bytes() + merged.scratch_bytes
  Summed { figures: take merged.figures, products: all.products, scratch_bytes }
}

fn Scan.sum_in_groups(self, group_bits: Int, work: Int) -> Summed {
  range_bits = rows.key_bits(@output) - group_bits
  grouped = @digits.map(cells => @group(cells, group_bits))
  sizes = List.filled_by(1 << group_bits, number => grouped.sum(digit => digit.sizes[number]))
  shares = share_groups(sizes, pieces.lanes_for(work))
  is_dense = @is_dense(range_bits, held: shares.size, ranges: sizes.count(size => size > 0), work)
  room_per_cell = F64(@room) / F64(@size)

  // Unmatched cells were left out of the groups.
  reader = Reader { ..Reader.new(@columns, @join, @output), filter: Filter.of([]) }
  var all = combined(parallel.map(shares, share => {
    var lane = Lane.new(if is_dense { range_bits } else { none })
    for number in share {
      digits = grouped.map(digit => digit.pieces(number))
      room = (room_per_cell * F64(sizes[number])).to_int_clamped(0, @room)
      lane.add_up(self, reader, digits, first_key: u64(number) << range_bits, room)
    }

    lane.finish()
  }))

  all.scratch_bytes += grouped.sum(digit => digit.bytes)
  all
}

// Groups the cells that are matched by the top bits of their output keys.
fn Scan.group(self, cells: [Piece], group_bits: Int) -> Grouped {
  key_bits = rows.key_bits(@output)
  filter = Filter.of(@columns)
  top_of_key = Rekeying.new(@columns, @output.filter(column => {
    column.field.shift + column.field.bits > key_bits - group_bits
  }))

  grouping.group(
    cells,
    filter.pick,
    @size,
    1 << group_bits,
    (edit keys, edit values, edit groups) => {
      count = filter.apply(edit keys, edit values)
      var tops = [u64(0); batch_size]
      top_of_key.apply(keys[..count], edit tops[..count])
      grouping.by_top_bits(tops[..count], key_bits, group_bits, edit groups[..count])
      count
    },
  )
}

// Shares the groups that aren't empty among at most this many lanes. The largest come first, so
// that no core is left with one at the end.
fn share_groups(sizes: [Int], lanes: Int) -> List<List<Int>> {
  var order = List.filled_by(sizes.size, number => number), shares = List<List<Int>>(), room = 0
  order.retain(number => sizes[number] > 0)
  order.sort_by(number => -sizes[number])
  share_size = sizes.sum().ceil_div(lanes)
  for number in order {
    if room <= 0 {
      shares.push([])
      room = share_size
    }

    shares[shares.size - 1].push(number)
    room -= sizes[number]
  }

  shares
}

// Whether to use dense sums, if `held` ranges are held at once and `ranges` are read back in all.
fn Scan.is_dense(self, range_bits: Int, held: Int, ranges: Int, work: Int) -> Bool {
  @digits.size == 1
    and @indexes.size == 1
    and range_bits <= max_range_bits
    and (held << range_bits) / max_held_per_product <= work
    and (ranges << range_bits) / max_read_per_product <= work
}

fn combined(take lanes: List<Summed>) -> Summed {
  var all = Summed {}
  for lane in take lanes {
    all.products += lane.products
    all.scratch_bytes += lane.scratch_bytes
    all.figures.append(take lane.figures)
  }

  all
}

// `summed.scratch_bytes` is the peak of the hashed sums, of which it holds one at a time.
type Lane { dense: DenseSums?, summed: Summed = Summed {} }
  // One range leaves nothing behind for the next, even if it overflowed.
  claim if @dense is some(dense) { dense.is_clear() }

fn Lane.new(dense_bits: Int?) -> Lane {
  Lane { dense: dense_bits.map(bits => DenseSums.new(bits)) }
}

// Adds the figures for one range of output keys, from all the cells that have products in it.
fn Lane.add_up(
  edit self,
  scan: Scan,
  reader: Reader,
  digits: [List<Piece>],
  first_key: u64,
  room: Size,
) {
  if edit @dense is some(dense) {
    var fits = true
    products = scan.indexes[0].each_match(digits[0], reader, (keys, lefts, rights) => {
      fits = fits and dense.add_all(first_key, keys, lefts, rights)
    })

    if fits {
      @summed.products += products
      return @summed.figures.add(0, dense.drain(first_key))
    }

    dense.clear()
  }

  var sums = Sums.new(scan.seed, room)
  for indexed_place, index in scan.indexes {
    for scanned_place, cells in digits {
      @summed.products += index.each_match(cells, reader, (keys, lefts, rights) => {
        sums.add_all(indexed_place + scanned_place, keys, lefts, rights)
      })
    }
  }

  sums.copy_to(edit @summed.figures)
  @summed.scratch_bytes = max(@summed.scratch_bytes, sums.peak_bytes())
}

fn Lane.finish(take self) -> Summed {
  dense_bytes = @dense?.bytes() else 0
  var summed = take @summed
  summed.scratch_bytes += dense_bytes
  summed
}
