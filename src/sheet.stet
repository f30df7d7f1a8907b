// Puts tonight's list into words. Savings are rounded down and labor up, so it never overpromises.
import ./layout { Step }
import ./payback { Basis, Choice }
import ./units { Seconds }
import ./warehouse { Plan }

pub data Sheet { title: Text, moves: List<Move>, closing: List<Text> }

pub data Move { headline: Text, instructions: List<Text>, saving: Text, cost: Text }

pub fn Sheet.new(plan: Plan) -> Sheet {
  var moves = List<Move>()
  for at, choice in plan.choices {
    moves.push(describe_move(plan.basis, plan.numbers[at], choice))
  }

  Sheet { title: "Shelf moves for {plan.basis.today}", moves, closing: closing_lines(plan) }
}

pub fn Sheet.plain(self) -> Text {
  var lines: List<Text> = [@title, ""]
  for move in @moves {
    lines.push(move.headline)
    for instruction in move.instructions { lines.push("  {instruction}") }
    lines.push("  {move.saving}. {move.cost}.")
    lines.push("")
  }

  lines.extend(@closing)
  "{lines.join("\n")}\n"
}

fn describe_move(basis: Basis, number: Int, choice: Choice) -> Move {
  first = choice.steps[0]
  arrow = if choice.steps.size == 1 { "→" } else { "↔" }
  days = max(basis.days_to_repay(choice), 1).with_noun("day", "days")
  Move {
    headline: "#{number}  {first.from} {arrow} {first.to}",
    instructions: choice.steps.map(step => instruction(basis, step)),
    saving: "Saves {duration(basis.daily(choice.saved_on_sample), :down)} a day",
    cost: "Takes {duration(choice.labor, :up)}, repaid in {days}",
  }
}

fn instruction(basis: Basis, step: Step) -> Text {
  description = basis.layout.items[step.item].description
  goods = if description.is_empty() { "{step.item}" } else { "{step.item} ({description})" }
  "Take {goods} from {step.from} to {step.to}"
}

fn closing_lines(plan: Plan) -> List<Text> {
  basis = plan.basis
  verdict = if plan.choices.is_empty() {
    "No move was found that repays its labor within {basis.payback_days.with_noun("day", "days")}."
  } else {
    saved = basis.daily(plan.choices.sum(choice => choice.saved_on_sample))
    labor = plan.choices.sum(choice => choice.labor)
    "In all, {duration(labor, :up)} of work saves {duration(saved, :down)} a day."
  }

  sample = basis.sample.size.with_noun("order", "orders")
  rate = basis.orders_per_day.text().without_trailing_zeros()
  [verdict, "Based on a sample of {sample}, and {rate} orders a day.", "Throw away any older list."]
}

fn duration(time: Seconds, rounding: Round) -> Text {
  if time < 120 { return "{time.to_int(rounding)} sec" }
  "{time.div(60, rounding).to_int(rounding)} min"
}
