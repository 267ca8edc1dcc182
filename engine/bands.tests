import random
import ./item_sizes { expect_item_bytes }

fn pairs_by_label(counts: [List<Int>], a: Int, b: Int) -> F64 {
  F64(List.filled_by(counts[a].size, label => counts[a][label] * counts[b][label]).sum())
}

fn pairs_by_band(banding: Banding, a: Int, b: Int) -> F64 {
  banding.bands.sum(band => F64(band.cells[a] * band.cells[b]) / F64(band.label_count))
}

test "labels with the same counts share a band" {
  expect of([[1, 5000, 1, 1], [2, 2, 2, 7]]).bands.sorted_by(band => band.cells[0]) == [
    Band { label_count: 1, cells: [1, 7] },
    Band { label_count: 2, cells: [2, 4] },
    Band { label_count: 1, cells: [5000, 2] },
  ]

  expect of([[3, 3], [1, 1]]).bands == [Band { label_count: 2, cells: [6, 2] }]
  expect of([[], []]).bands == [Band { label_count: 0, cells: [0, 0] }]
}

test "bands lose no label or cell, and are exact just when there can be one for each kind of label" (
  drawn: List<(u32, u8)>,
  repeats: u8,
) {
  kinds = drawn + List.filled_by(repeats % 40, n => (u32(n), u8(0)))
  counts = [kinds.map(kind => 1 + Int(kind.0)), kinds.map(kind => 1 + Int(kind.1))]
  banding = of(counts)
  expect banding.bands.sum(band => band.label_count) == kinds.size
  for at, own in counts {
    expect banding.bands.sum(band => band.cells[at]) == own.sum()
  }

  expect banding.bands.size == Set.of(kinds).size.clamp(1, 32)
  expect banding.is_exact == (Set.of(kinds).size <= 32)
}

type TableCount = Int where 2 <= it <= 12

// The nth heaviest label has 1/n as many cells as the first. About half of the tables agree on
// which those are.
test "matching band by band comes close to matching label by label" (
  seed: u64,
  table_count: TableCount,
) {
  var rng = random.new(seed)
  counts = List.filled_by(table_count, _ => {
    var own = List.filled_by(1000, label => 5000 / (label + 1) + rng.below(10))
    if rng.chance(0.5) { rng.shuffle(edit own) }
    own
  })

  banding = of(counts)
  for a in 0..table_count {
    for b in 0..a {
      expect 0.7 < pairs_by_band(banding, a, b) / pairs_by_label(counts, a, b) < 1.3
    }
  }
}

test "the records are counted at their real sizes" {
  expect_item_bytes(band_bytes, () => Band { label_count: 0, cells: [] })
  expect_item_bytes(tally_bytes, () => Tally { cells: 0, squares: 0 })
  expect_item_bytes(run_bytes, () => Run.new(0, 0, [], []))
}
