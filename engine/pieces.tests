import ./encoding { Cell }

data Given { cells: List<(u8, i8)>, is_wide: Bool }

fn Given.encoding(self) -> Encoding {
  if @is_wide { encoding.wide } else { encoding.fitting(255, 127) }
}

// A cell whose value is zero stands for a vacant slot.
fn Given.words(self) -> List<u64> {
  slot = @encoding()
  var words = List.filled(@cells.size * slot.step(), u64(0))
  for at, (key, value) in @cells {
    if value != 0 {
      slot.write(edit words, at * slot.step(), Cell { key, value })
    }
  }

  words
}

test "shares have every cell that's picked, once and in order" (
  drawn: List<Given>,
  count: u8,
  mask: u8,
) {
  given = drawn.map(each => Given { ..each, cells: each.cells.repeat(9) })
  words = given.map(each => each.words())
  all = List.filled_by(given.size, at => Piece { words: words[at], encoding: given[at].encoding() })
  pick = Pick { mask: mask & 3, bits: mask & 1 }
  shares = share_out(all, Int(count) + 1)
  var found = List<(u8, i8)>()
  for share in shares {
    each_picked(share, pick, (edit keys, edit values) => {
      for at, key in keys { found.push((u8(key), i8(values[at]))) }
    })
  }

  expect 1 <= shares.size <= Int(count) + 1
  expect found == given
    .flat_map(each => each.cells)
    .filter(((key, value)) => value != 0 and (key & pick.mask) == pick.bits)
}
