// The matchpoints command, which reads an evening's file and prints a page about it.
import cli
import io
import system
import ./arithmetic { FormulaError }
import ./evening { Evening, PairIndex }
import ./queries
import ./reader
import ./report
import ./scale { NoFormula, UnfairFormula }
import ./scoring { NothingToCompare, Scoring }
import ./standings
import ./what_if

// Scores an evening of duplicate bridge.
data Options { command: Command }

type Command =
  | standings(file: cli.File)  // rank the pairs
  | cards(file: cli.File, pairs: List<Text>)  // print these pairs' scorecards, or everyone's
  | queries(file: cli.File)  // list doubtful scores, and what correcting them would change
  | shortlist(file: cli.File)  // list just the doubtful scores that could change the winners

Options is cli.Cli { command as "COMMAND" }

// The ways that a run can fail. Each one holds the message for the user.
type Failure = wrong_evening(Text) | wrong_argument(Text) | write_failed(Text)

fn load(file: cli.File) -> Evening {
  text = io.read_text(file.path()) catch e { fail Failure.wrong_argument("{e}") }
  reader.read_evening(text) catch e { fail Failure.wrong_evening(at_line(e.line, e.message)) }
}

fn at_line(line: Size, message: Str) -> Text { "line {line}: {message}" }

fn at_scale(night: Evening, message: Str) -> Text {
  formula = night.formula else panic("a formula that's refused was given")
  at_line(formula.line, message)
}

fn scoring_for(night: Evening) -> Scoring {
  Scoring(night) catch e {
    fail Failure.wrong_evening(match e {
      NothingToCompare(_) => "no board has results from two tables, so there's nothing to compare"
      NoFormula(short) => "a board has only {short.played} of {short.expected} scores, so give the club's formula, as in: scale neuberg"
      FormulaError(problem) => at_scale(night, describe_formula_error(problem))
      UnfairFormula(unfair) => at_scale(night, describe_unfair_formula(unfair))
    })
  }
}

fn describe_formula_error(problem: FormulaError) -> Text {
  match problem {
    :malformed => "the scale must be a formula of points, played, expected, numbers and + - * / ( )"
    :unknown_name(name) => "the scale can use points, played and expected, but not {name}"
    :divides_by_zero => "the scale divides by zero"
  }
}

fn describe_unfair_formula(unfair: UnfairFormula) -> Text {
  flaw: Text = match unfair.flaw {
    :negative => "which is below zero"
    :misses_top(opponents, top) => "and the opponents get {opponents.exact()}, but the top is {top}"
    :rewards_a_worse_score => "which is less than a worse score gets"
    :ties_with_a_worse_score => "which is the same as a worse score gets"
  }

  inputs = "points = {unfair.points}, played = {unfair.played} and expected = {unfair.expected}"
  "the scale is unfair: with {inputs} it gives {unfair.worth.exact()}, {flaw}"
}

fn chosen_pairs(night: Evening, labels: [Text]) -> List<PairIndex> {
  if labels.is_empty() { return List.filled_by(night.pairs.size, pair => pair) }
  labels.map(
    label => night.find_pair(label) else fail Failure.wrong_argument("there's no pair {label}")
  )
}

fn page(command: Command) -> Text {
  night = match command {
    :standings(file) | :cards(file, _) | :queries(file) | :shortlist(file) => load(file)
  }

  rules = scoring_for(night)
  fields = standings.rank(night, rules)
  queried = queries.find(night)
  match command {
    :standings(_) => report.standings_page(night, rules.top, fields, queried)
    :cards(_, labels) => report.cards_page(night, fields, queried, chosen_pairs(night, labels))
    :queries(_) =>
      report.queries_page(night, fields, queried, what_if.effects(night, rules, queried))
    :shortlist(_) =>
      report.shortlist_page(night, fields, queried, what_if.effects(night, rules, queried))
  }
}

fn run(command: Command) {
  text = page(command)
  io.write_stdout(text) catch e { fail Failure.write_failed("the output is incomplete: {e}") }
}

// Prints the message on standard error, with any control characters escaped, and returns the code.
fn report_error(exit_code: u8, message: Str) -> u8 {
  io.report(exit_code, "matchpoints: {system.unquoted_line(message)}")
}

fn main() -> u8 {
  options = cli.read<Options>("matchpoints") catch e { return cli.report(e) }
  run(options.command) catch failure {
    return match failure {
      :wrong_evening(message) => report_error(1, message)
      :wrong_argument(message) => report_error(2, message)
      :write_failed(message) => report_error(3, message)
    }
  }

  0
}
