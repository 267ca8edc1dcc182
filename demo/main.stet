// Works out each sector's value added from what its industries made and used, at each year's
// prices.

import sparsetable { Table, contract }

fn net_output() -> Table {
  // What an industry made is positive, and what it used up is negative.
  var tonnes = Table.new(["region", "industry", "product", "year"])
  tonnes.add(["north", "farming", "wheat", "2025"], 900)
  tonnes.add(["north", "farming", "wheat", "2026"], 800)
  tonnes.add(["south", "milling", "wheat", "2025"], -500)
  tonnes.add(["south", "milling", "flour", "2025"], 400)
  tonnes.add(["south", "milling", "wheat", "2026"], -600)
  tonnes.add(["south", "milling", "flour", "2026"], 450)
  tonnes
}

// The dimensions and the labels come in another order here, which makes no difference.
fn prices() -> Table {
  var per_tonne = Table.new(["year", "product"])
  per_tonne.add(["2026", "flour"], 400)
  per_tonne.add(["2026", "wheat"], 300)
  per_tonne.add(["2025", "flour"], 380)
  per_tonne.add(["2025", "wheat"], 200)
  per_tonne
}

// A table of ones groups labels, here industries into sectors.
fn sectors() -> Table {
  var members = Table.new(["industry", "sector"])
  members.add(["farming", "primary"], 1)
  members.add(["milling", "manufacturing"], 1)
  members
}

fn main() {
  answer = contract([net_output(), prices(), sectors()], keep: ["sector", "year"])

  // Milling broke even in 2026, so that cell isn't stored.
  for entry in answer.table.entries() {
    Console.print("{entry.labels.join(" ")}: {entry.value.with_commas()}")
  }

  for step in answer.steps {
    Console.print(
      "{step.planned.operands} -> ({step.planned.dimensions.join(", ")}): {step.cells} cells"
    )
  }

  Console.print(
    "{answer.memory.peak_bytes} bytes at the peak, {answer.memory.result_bytes} in the answer"
  )
}
