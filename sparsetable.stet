// Multiplies and sums mostly empty tables of integers along named dimensions.

pub module

part tables, reading, adding, matching, building, contraction, dividing, apportioning, memory

import parallel
import sorted { sort_unstable }
import ./engine/blocks { Block, Figures }
import ./engine/cell_map { CellMap }
import ./engine/encoding { is_int, word_bytes }
import ./engine/heap
import ./engine/join { Joined, Side }
import ./engine/labels { Labels, stamp_bytes }
import ./engine/lookup { Lookup, Outbox, Scanned }
import ./engine/packing { Field }
import ./engine/pieces { Piece }
import ./engine/planner { Order }
import ./engine/replanner { Replanner }
import ./engine/rounding
import ./engine/rows { Column }
import ./engine/schedule { Axis, Held, Network, Shape }
import ./engine/shares
import ./engine/sorting
import ./engine/spread { Measured }
import ./engine/store { Change, Snapshot, Store }
import ./engine/weights { Group, Weights }
import ./engine/writer { Writer }

pub type Problem =
  // A name was given twice, for a table's dimensions or for an answer's.
  | repeated_dimension(Text)
  // No table has a dimension of this name, or not the one that needs it.
  | unknown_dimension(Text)
  // A cell needs one label for each of its table's dimensions.
  | wrong_label_count(LabelCount)
  // The cell with these labels doesn't fit in an Int.
  | overflow(List<Text>)
  // These dimensions have too many labels to be packed into 64 bits together.
  | too_wide(List<Text>)
  // A contraction needs at least one table.
  | no_tables
  // An order of joins has to use each table and each earlier result exactly once.
  | bad_order
  // The part of a total with these labels has a weight below zero.
  | negative_weight(List<Text>)

pub data LabelCount { expected: Int, given: Int }

Problem is Shown {
  fn text(self) -> Text {
    match self {
      :repeated_dimension(name) => "the dimension {name} is named twice"
      :unknown_dimension(name) => "there is no dimension named {name}"
      :wrong_label_count(count) =>
        "expected {count.expected.with_noun("label")}, but got {count.given}"
      :overflow(labels) => "the figure at ({labels.join(", ")}) doesn't fit in 64 bits"
      :too_wide(names) => "the coordinates of ({names.join(", ")}) don't fit in 64 bits"
      :no_tables => "there are no tables to multiply"
      :bad_order => "the order doesn't join each table and each earlier result exactly once"
      :negative_weight(labels) => "the weight for ({labels.join(", ")}) is negative"
    }
  }
}

fn check_distinct(names: [Str]) fails Problem {
  var seen = Set<Str>()
  for name in names {
    if not seen.add(name) { fail :repeated_dimension(name) }
  }
}

fn owned(texts: [Str]) -> List<Text> { texts.map(text => "{text}") }
