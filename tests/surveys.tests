import sparsetable { Answer, PlannedStep, Step, contract, contract_in_order, plan }
import ./orders { joins_of }

type Ending = overflow | as_planned | new_estimates | new_order

fn is_far_over(step: Step) -> Bool { F64(step.cells) > 10.0 * step.planned.estimated_cells }

fn operands_of(steps: [PlannedStep]) -> List<List<Int>> { steps.map(step => copy step.operands) }

fn joins_made(answer: Answer) -> List<(List<Int>, List<Text>, Int)> {
  answer.steps
    .filter(step => step.planned.operands.size == 2)
    .map(step => (copy step.planned.operands, copy step.planned.dimensions, step.cells))
}

// An order that's given is never changed, and other tests compare those with the plain versions.
fn expect_like_its_plan(survey: Survey) -> Ending {
  (tables, keep) = (survey.inputs(), survey.kept())
  planned = plan(tables, keep)
  followed = contract_in_order(
    tables,
    keep,
    joins_of(operands_of(planned)),
  ) catch :overflow(labels) {
    expect contract(tables, keep) fails :overflow(labels)
    return :overflow
  }

  expect followed.steps.map(step => step.planned) == planned
  answer = contract(tables, keep)
  expect answer.table.entries() == followed.table.entries()
  expect answer.table.dimension_names() == keep

  // The plan is followed up to the first step that's far over its estimate.
  taken = answer.steps.map(step => step.planned)
  last = answer.steps.find_where(is_far_over) else taken.size - 1
  expect taken.size == planned.size and taken[..=last] == planned[..=last]

  // The steps can be given back as an order, and make the same results.
  again = contract_in_order(tables, keep, joins_of(operands_of(taken)))
  expect joins_made(again) == joins_made(answer)

  if taken == planned { return :as_planned }
  if operands_of(taken) == operands_of(planned) { :new_estimates } else { :new_order }
}

type TableCount = Int where 2 <= it <= 16

test "choosing again changes no figure or overflow, and the steps are those that were taken" (
  seed: u64,
  table_count: TableCount,
) {
  set_time_limit(120s)
  _ = expect_like_its_plan(Survey.drawn(seed, table_count, 600))
}

test "the random surveys end in every way" {
  set_time_limit(120s)
  endings = List.filled_by(100, n => expect_like_its_plan(Survey.drawn(u64(n), 3 + n % 12, 600)))
  for ending in Ending.all { expect endings.count(each => each == ending) >= 5 }
}
