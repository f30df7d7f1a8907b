// Puts tonight's list into words. Savings are rounded down and labor up, so it never overpromises.
import markup
import ./large_type
import ./layout { Layout, Step }
import ./payback { Basis, Choice }
import ./units { Seconds }
import ./warehouse { Plan }

const style: Html = embed "sheet_style.html"

pub type Format = large | plain | html

pub data Sheet { title: Text, moves: List<Move>, closing: List<Text> }

pub data Move { headline: Text, instructions: List<Text>, saving: Text, cost: Text }

pub fn Sheet.new(plan: Plan) -> Sheet {
  claim result.moves.size == plan.choices.size
  claim every at, move in result.moves { shows(move, plan.numbers[at], plan.choices[at].steps) }

  var moves = List<Move>()
  for at, choice in plan.choices {
    moves.push(describe_move(plan.basis, plan.numbers[at], choice))
  }

  Sheet { title: "Shelf moves for {plan.date}", moves, closing: closing_lines(plan) }
}

// A move is headed by its own number, and has a line for each step that says what goes where.
spec fn shows(move: Move, number: Int, steps: [Step]) -> Bool {
  move.headline.starts_with("#{number} ")
    and move.instructions.size == steps.size
    and every at, step in steps {
      move.instructions[at].starts_with("Take {step.item} ")
        and move.instructions[at].ends_with(" from {step.from} to {step.to}")
    }
}

pub fn Sheet.render(self, format: Format) -> Text {
  match format {
    :large => @text(move => move.large_lines())
    :plain => @text(move => move.plain_lines())
    :html => @page().text()
  }
}

fn Sheet.text(self, lines_of: fn(Move) -> List<Text>) -> Text {
  var lines: List<Text> = [@title, ""]
  for move in @moves {
    lines.append(lines_of(move))
    lines.push("")
  }

  lines.extend(@closing)
  "{lines.join("\n")}\n"
}

fn Move.plain_lines(self) -> List<Text> {
  details = @instructions + ["{@saving}. {@cost}."]
  [@headline] + details.map(line => "  {line}")
}

fn Move.large_lines(self) -> List<Text> {
  details = @instructions + ["{@cost}."]
  large_type.draw(@headline) + large_type.draw(@saving) + details.map(line => "  {line}")
}

// A page for the printer, with a box to tick beside each move.
fn Sheet.page(self) -> Html {
  var sections = List<Html>()
  for move in @moves {
    sections.push("""
      <section><h2>{move.headline}</h2>{paragraphs(move.instructions)}
      <p><b>{move.saving}.</b> {move.cost}.</p></section>
      """)
  }

  """
    <!doctype html><html lang="en"><meta charset="utf-8"><title>{@title}</title>
    {style}<h1>{@title}</h1>
    {sections}
    <footer>{paragraphs(@closing)}</footer></html>

    """
}

fn paragraphs(lines: [Text]) -> List<Html> {
  var html = List<Html>()
  for line in lines { html.push("<p>{line}</p>") }
  html
}

fn describe_move(basis: Basis, number: Int, choice: Choice) -> Move {
  claim shows(result, number, choice.steps)

  first = choice.steps[0]
  arrow = if choice.steps.size == 1 { "→" } else { "↔" }
  days = max(basis.days_to_repay(choice), 1).with_noun("day", "days")
  Move {
    headline: "#{number}  {first.from} {arrow} {first.to}",
    instructions: choice.steps.map(step => instruction(basis, step)),
    saving: "Saves {duration(basis.daily(choice.saved_on_sample), :down)}/day",
    cost: "Takes {duration(choice.labor, :up)}, repaid in {days}",
  }
}

fn instruction(basis: Basis, step: Step) -> Text {
  description = basis.layout.items[step.item].description
  goods = if description.is_empty() { "{step.item}" } else { "{step.item} ({description})" }
  "Take {goods} from {step.from} to {step.to}"
}

fn closing_lines(plan: Plan) -> List<Text> {
  basis = plan.basis
  verdict = if plan.choices.is_empty() {
    "No move was found that repays its labor within {basis.payback_days.with_noun("day", "days")}."
  } else {
    saved = basis.daily(plan.choices.sum(choice => choice.saved_on_sample))
    labor = plan.choices.sum(choice => choice.labor)
    "In all, {duration(labor, :up)} of work saves {duration(saved, :down)} a day."
  }

  sample = basis.sample.size.with_noun("order", "orders")
  rate = basis.orders_per_day.text().without_trailing_zeros()
  evidence = "Based on a sample of {sample}, and {rate} orders a day."

  // Suggestions aren't saved, so this list may have taken their room.
  misplaced = misplaced_note(basis.layout)
  outdated = if misplaced.is_empty() { "list" } else { "list or suggestions" }
  [verdict, evidence] + misplaced + ["Throw away any older {outdated}."]
}

// Returns one line, or none if nothing is misplaced.
pub fn misplaced_note(layout: Layout) -> List<Text> {
  count = layout.misplaced().size
  if count == 0 { [] } else { ["Misplaced items: {count} (see shelf-moves misplaced)."] }
}

fn duration(time: Seconds, rounding: Round) -> Text {
  if time < 120 { return "{time.to_int(rounding)} sec" }
  "{time.div(60, rounding).to_int(rounding)} min"
}
