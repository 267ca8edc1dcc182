// Times a full run of a country's accounts: loading them, the usual contractions, and reading every
// answer back. The arguments are the number of runs, and the figures in each large table.
//
// The best times go to standard error. Standard output has a digest of the answers, which is the
// same for every correct version of the package.

import random
import sparsetable { Table, contract }
import ./timing

const large_dimensions: [Str; 4] = ["industry", "product", "region", "year"]

data Figure { industry: u16, product: u16, region: u8, year: u8, amount: i32 }

data Accounts {
  industries: List<Text>,
  products: List<Text>,
  regions: List<Text>,
  years: List<Text>,
  supply: List<Figure>,
  use: List<Figure>,
}

// Returns different labels of 4 to 20 bytes, in order.
fn random_labels(count: Int, edit rng: random.Rng) -> List<Text> {
  var labels = Set<Text>()
  while labels.size < count {
    var label = ""
    for _ in 0..rng.between(4, 20) { label.push_char(Char(u8(rng.between('a', 'z')))) }
    _ = labels.put(label)
  }

  labels.into_list().sorted()
}

// Returns positions to draw from, in which the nth commonest comes up 1/n as often as the first.
fn uneven(count: Int, edit rng: random.Rng) -> List<Int> {
  var positions = List.filled_by(count, at => at), draws = List<Int>()
  rng.shuffle(edit positions)
  for rank, position in positions { draws.grow_by(4 * count / (rank + 1), position) }
  draws
}

// Returns figures for different cells, in the order of their labels.
fn random_figures(count: Int, draws: [List<Int>], edit rng: random.Rng) -> List<Figure> {
  var cells = List<Int>()
  while cells.size < count - count / 100 {
    for _ in cells.size..count {
      var cell = 0
      for choices in draws { cell = (cell << 12) | choices[rng.below(choices.size)] }
      cells.push(cell)
    }

    cells.sort_by_int(cell => cell)
    cells.dedup()
  }

  cells.map(cell => {
    size = 1 + rng.below(10.pow(rng.between(1, 7)) - 1)
    Figure {
      industry: u16(cell >> 36),
      product: u16((cell >> 24) & 0xfff),
      region: u8((cell >> 12) & 0xfff),
      year: u8(cell & 0xfff),
      amount: i32(if rng.below(50) == 0 { -size } else { size }),
    }
  })
}

fn random_accounts(count: Int) -> Accounts {
  var rng = random.new(1)
  draws = [400, 4000, 200].map(size => uneven(size, edit rng)) + [List.filled_by(25, at => at)]
  supply = random_figures(count, draws, edit rng)
  var use = random_figures(count, draws, edit rng)
  rng.shuffle(edit use)
  Accounts {
    industries: random_labels(400, edit rng),
    products: random_labels(4000, edit rng),
    regions: random_labels(200, edit rng),
    years: List.filled_by(25, at => "{2000 + at}"),
    supply,
    use,
  }
}

fn Accounts.load(self, figures: [Figure]) -> Table {
  var table = Table.new(large_dimensions)
  for figure in figures {
    table.add(
      [
        @industries[figure.industry],
        @products[figure.product],
        @regions[figure.region],
        @years[figure.year],
      ],
      figure.amount,
    )
  }

  table
}

fn Accounts.prices(self, edit rng: random.Rng) -> Table {
  var table = Table.new(["product", "year"])
  for product in @products {
    for year in @years { table.add([product, year], rng.between(1, 9999)) }
  }

  table
}

fn Accounts.shares(self, edit rng: random.Rng) -> Table {
  var table = Table.new(["product", "maker"])
  for product in @products {
    for maker in rng.sample(@industries, 4) { table.add([product, maker], rng.between(1, 50)) }
  }

  table
}

fn grouping(dimension: Str, members: [Text], group: Str, group_count: Int) -> Table {
  var table = Table.new([dimension, group])
  for at, member in members { table.add([member, "{group} {at % group_count}"], 1) }
  table
}

// The time that each job has taken in all, and a digest of what's been read.
data Report { times: Map<Text, Duration> = Map(), figures: Int = 0, digest: u64 = 0 }

// Does the work, and adds its time to the job's.
fn Report.charge<T: Owned, E>(edit self, job: Str, work: fn() -> T fails E) -> T fails E {
  (outcome, time) = timing.measure(work)
  @times.get_or_insert(job, 0s) += time
  outcome
}

fn digest_of(labels: [Str], value: Int) -> u64 {
  var digest = u64.wrap(value)
  for label in labels { digest = digest *% 31 +% u64(label.size) *% u64(label[0]) }
  digest *% digest
}

fn Report.answer(edit self, job: Str, tables: [read Table], keep: [Str]) {
  table = @charge(job, () => contract(tables, keep)).table
  @figures += table.size()
  digest = @charge("read the answers", () => {
    var sum: u64 = 0
    table.each((labels, value) => { sum = sum +% digest_of(labels, value) })
    sum
  })

  @digest = @digest *% 31 +% digest
}

fn Report.sorted_answer(edit self, job: Str, tables: [read Table], keep: [Str]) {
  table = @charge(job, () => contract(tables, keep)).table
  @figures += table.size()
  digest = @charge("read the sorted flows", () => {
    var chain: u64 = 0
    for entry in table.entries() { chain = chain *% 31 +% digest_of(entry.labels, entry.value) }
    chain
  })

  @digest = @digest *% 31 +% digest
}

fn Report.run(edit self, accounts: Accounts) {
  var rng = random.new(2)
  supply = @charge("load supply, in order", () => accounts.load(accounts.supply))
  use = @charge("load use, shuffled", () => accounts.load(accounts.use))
  prices = @charge("load the small tables", () => accounts.prices(edit rng))
  shares = @charge("load the small tables", () => accounts.shares(edit rng))
  sectors = grouping("industry", accounts.industries, "sector", 20)
  countries = grouping("region", accounts.regions, "country", 27)

  large: [read Table; 2] = [supply, use]
  for table in large {
    @answer("total by year", [table], ["year"])
    @answer("value at prices", [table, prices], ["industry", "region", "year"])
    @answer("roll up", [table, prices, sectors, countries], ["sector", "country", "year"])
  }

  @sorted_answer("flows by year", [use, prices, shares], ["maker", "industry", "year"])
  for year in accounts.years {
    var pick = Table.new(["year"])
    pick.add([year], 1)
    @answer("flows of each year", [use, prices, shares, pick], ["maker", "industry"])
  }

  @answer("supply times use", [supply, use], ["region"])
}

fn main() {
  runs = Env.args().get(0)?.to_int() else 5
  accounts = random_accounts(Env.args().get(1)?.to_int() else 5_000_000)
  var report = Report {}, best = Map<Text, Duration>()
  for _ in 0..runs {
    (_, whole) = timing.measure(() => report.run(accounts))
    report.times["a whole run"] = whole
    for job, time in report.times { best[job] = min(time, best.get(job) else time) }
    report.times.clear()
  }

  for job, time in best { timing.print_time(job, time) }
  Console.print("{(report.figures / runs).with_commas()} figures, digest {report.digest.hex(16)}")
}
