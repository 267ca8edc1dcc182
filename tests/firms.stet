// Tables of firms and their products that have the same cells, which misleads the estimates.

import sparsetable { Answer, Table }
import ./orders { most_products }

// Each firm has five products, which are evenly spaced.
pub data Economy { firms: Int, products: Int, industries: Int }

pub const small = Economy { firms: 20_000, products: 500, industries: 100 }

// `figure` is given the firm's number, and which of its five products the cell is for.
pub fn Economy.by_firm(self, figure: fn(Int, Int) -> Int) -> Table {
  var table = Table.new(["firm", "product"])
  for firm in 0..@firms {
    for k in 0..5 {
      table.add(["f{firm}", "p{(firm + @products / 5 * k) % @products}"], figure(firm, k))
    }
  }

  table
}

pub fn Economy.content(self) -> Table {
  var table = Table.new(["product", "industry"])
  for product in 0..@products {
    for industry in 0..@industries { table.add(["p{product}", "i{industry}"], 1) }
  }

  table
}

pub fn Economy.rate(self, figure: fn(Int) -> Int) -> Table {
  var table = Table.new(["industry"])
  for industry in 0..@industries { table.add(["i{industry}"], figure(industry)) }
  table
}

// Returns sold, price, tax, content and rate.
pub fn Economy.tables(self) -> List<Table> {
  [
    @by_firm((_, k) => k + 1),
    @by_firm((_, _) => 2),
    @by_firm((_, _) => 1),
    @content(),
    @rate(_ => 1),
  ]
}

// Whether an answer by firm has just these figures.
pub fn Economy.is_answer(self, table: Table, figure: fn(Int) -> Int) -> Bool {
  table.size() == @firms and @firms.all_below(firm => table.get(["f{firm}"]) == figure(firm))
}

// This is for the small economy.
pub fn is_cheap(answer: Answer) -> Bool {
  most_products(answer) <= 200_000 and answer.memory.peak_bytes < 20_000_000
}
