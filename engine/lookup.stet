// Looks up each of a table's cells in a map that has one value for each join key, on several cores.
// Unlike a join, it adds nothing up, and it keeps the cells that have no match.

import parallel
import ./blocks { Block }
import ./index { Reader }
import ./join { Side }
import ./pieces { Piece, batch_size }
import ./rows { Column }
import ./store { Store }
import ./writer { Writer }

pub data Lookup {
  map: read Store,
  // The layouts of the map's keys, and of the output keys.
  join: [Column],
  output: [Column],
  // About how many output cells a match leads to.
  fan_out: Int = 1,
}

// Where one lane puts what it makes of its matches, by output keys.
pub data Outbox {
  made: Writer = Writer.new(),
  // Any cell here is a reason to refuse the whole call.
  faults: Writer = Writer.new(),
  // The most memory that it has needed for one match.
  scratch_bytes: Int = 0,
}

// The unmatched cells have their own keys. `peak_bytes` is as if all the lanes ran at once.
pub data Scanned {
  made: List<Block> = [],
  faults: List<Block> = [],
  unmatched: List<Block> = [],
  peak_bytes: Int = 0,
}

// Calls `visit` for each cell that has a match, with its output key, its value and the map's.
pub inline fn Lookup.scan(self, side: Side, visit: pure fn(edit Outbox, u64, Int, Int)) -> Scanned {
  require side.digits.size == 1

  cells = side.digits[0]
  reader = Reader.new(side.columns, @join, @output)
  lanes = pieces.lanes_for(pieces.word_count(cells) + side.size * @fan_out)
  combined(parallel.map(pieces.share_out(cells, lanes), share => @scan_share(share, reader, visit)))
}

inline fn Lookup.scan_share(
  self,
  cells: [Piece],
  reader: Reader,
  visit: pure fn(edit Outbox, u64, Int, Int),
) -> Scanned {
  var outbox = Outbox {}, unmatched = Writer.new(), found = [0; batch_size]
  var join_keys = [u64(0); batch_size], output_keys = [u64(0); batch_size]
  pieces.each_batch(cells, (edit keys, edit values) => {
    // A cell with an unmatched label has no join key.
    var count = 0
    for at in 0..keys.size {
      if reader.filter.passes(keys[at]) {
        (keys[count], values[count]) = (keys[at], values[at])
        count += 1
      } else {
        unmatched.add(keys[at], values[at])
      }
    }

    reader.join_key.apply(keys[..count], edit join_keys[..count])
    reader.output_key.apply(keys[..count], edit output_keys[..count])
    @map.get_all(join_keys[..count], edit found[..count])
    for at, other in found[..count] {
      if other == 0 {
        unmatched.add(keys[at], values[at])
      } else {
        visit(edit outbox, output_keys[at], values[at], other)
      }
    }
  })

  outbox.finish(unmatched)
}

fn Outbox.finish(take self, take unmatched: Writer) -> Scanned {
  (made, made_bytes) = (take @made).finish()
  (faults, fault_bytes) = (take @faults).finish()
  (rest, rest_bytes) = unmatched.finish()
  cell_bytes = blocks.bytes_of(made) + blocks.bytes_of(faults) + blocks.bytes_of(rest)
  peak_bytes = cell_bytes + made_bytes + fault_bytes + rest_bytes + @scratch_bytes
  Scanned { made, faults, unmatched: rest, peak_bytes }
}

fn combined(take lanes: List<Scanned>) -> Scanned {
  var all = Scanned {}
  for lane in take lanes {
    all.peak_bytes += lane.peak_bytes
    all.made.append(take lane.made)
    all.faults.append(take lane.faults)
    all.unmatched.append(take lane.unmatched)
  }

  all
}
