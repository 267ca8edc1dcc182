// Random networks, for the tests of choosing an order.

import random
import ./schedule { Axis, Held, Network, Shape }
import ./spread

type Filling = full | partly | few_cells

// Each of eight axes takes up to 32 bits, so that some joins just fit in a key and some don't.
pub fn random_network(seed: u64, table_count: Int) -> Network {
  var rng = random.new(seed)
  var axes = List.filled_by(8, _ => Axis {
    label_count: 1 << [1, 8, 16, 16, 32, 32][rng.below(6)],
    uses: Int(rng.chance(0.2)),
  })

  // In tables with few cells, a join that's too wide may look cheap.
  filling = Filling.all[rng.below(Filling.all.size)]
  tables = List.filled_by(table_count, _ => {
    chosen = Set.of(List.filled_by(rng.between(2, 4), _ => rng.below(axes.size))).keys()
    bits = chosen.sum(axis => width_of(axes[axis]))
    kept = if bits > 64 { chosen.first_items(2) } else { chosen[..] }
    for axis in kept { axes[axis].uses += 1 }
    space = F64(kept.sum(axis => width_of(axes[axis]))).exp2()
    cells = match filling {
      :full => space
      :partly => space * (0.01 + 0.99 * rng.float())
      :few_cells => min(space, F64(rng.between(1, 4)))
    }

    Shape { held: kept.map(axis => Held { axis, uses: 1 }), cells }
  })

  Network { axes, tables }
}

// Gives each table weights that differ by up to a billion times, on every axis.
pub fn made_uneven(take network: Network, seed: u64) -> Network {
  var rng = random.new(seed)
  for number, edit axis in network.axes {
    measured = spread.measure(network.tables.map(_ => List.filled_by(4, _ => 1 << rng.below(31))))
    axis.bands = measured.bands
    for at, edit table in network.tables {
      if edit table.held.first_where(held => held.axis == number) is some(held) {
        held.spread = measured.spreads[at]
      }
    }
  }

  network
}

pub fn width_of(axis: Axis) -> Int { axis.label_count.trailing_zeros() }
