// Prints the steps and memory records of contractions whose order is chosen again, for
// test/cores.sh to compare.

import sparsetable { Table, contract }
import ./firms { small }
import ./surveys { Survey }

fn print_record(tables: [read Table], keep: [Str]) {
  answer = contract(tables, keep) catch :overflow(labels) { return Console.print("{labels}") }
  Console.print("{answer.steps} {answer.memory}")
}

fn main() {
  tables = small.tables()
  for taxes in [1, 8] {
    print_record(([0, 1] + List.filled(taxes, 2) + [3, 4]).map(at => tables[at]), ["firm"])
  }

  for n in 0..24 {
    survey = Survey.drawn(u64(n), 3 + n % 12, 5000)
    print_record(survey.inputs(), survey.kept())
  }
}
