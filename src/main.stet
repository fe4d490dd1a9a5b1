// The command line. This is the only module that reads files or prints.
import cli
import io
import ./notation { Mistake }
import ./outline { Budget, Detail }
import ./place { Place, are_numbered }
import ./report { Report, Warning }
import ./rule { default_mode }
import ./rulebook { Rulebook }
import ./tree { Tree }

// Turns syntax trees into speakable text, by your own rules.
type Command =
  // speak each tree, on a line of its own
  | speak(rules: cli.File, trees: cli.FileOrDash, Options)
  // speak what a numbered place stands for
  | expand(rules: cli.File, trees: cli.FileOrDash, place: Place, Options)
  // list ties and trees that sound the same, and exit with 1 if there are any
  | check(rules: cli.File, trees: cli.FileOrDash, CheckOptions)

data Options {
  mode: Text = default_mode,  // the mode that each tree starts in
  budget: Budget?,  // the most words to speak for each tree, in place of the rules' budget
  full: Bool,  // speak everything, with no summaries
} where not full or budget is none, "--full and --budget can't be used together"

data CheckOptions {
  mode: Text = default_mode,  // the mode that each tree starts in
}

Command is cli.Cli
CheckOptions is cli.Cli { mode as "-m --mode MODE" }

Options is cli.Cli {
  mode as "-m --mode MODE", budget as "-b --budget WORDS", full as "-f --full"
}

// Returns how much to speak of a tree that starts in this mode.
fn Options.detail(self, book: Rulebook, mode: Str) -> Detail {
  if @full { return :everything }
  if (@budget else book.budget(mode)) is some(words) { :within(words) } else { :all_but_folded }
}

// Stops the run with exit code 2.
type Refusal { message: Text }

fn mistake_in(file: Str, mistake: Mistake) -> Refusal {
  Refusal { message: "{file}, line {mistake.line}: {mistake.message}" }
}

fn read_text(path: Path?, name: Str) -> Text {
  bytes = io.reader_or_stdin(path).read_all() catch e { fail Refusal { message: "{e.unquoted()}" } }
  bytes.into_text() else fail Refusal { message: "{name}: the text isn't UTF-8" }
}

fn name_of(file: cli.FileOrDash) -> Str {
  if file.file() is none { "standard input" } else { file.text() }
}

fn load_trees(file: cli.FileOrDash) -> List<Tree> {
  source = read_text(file.path(), name_of(file))
  notation.parse_trees(source) catch mistake { fail mistake_in(name_of(file), mistake) }
}

fn load_rules(file: cli.File, mode: Str) -> Rulebook {
  claim if succeeds { result.modes.has(mode) }

  source = read_text(file.path(), file.text())
  book = rulebook.parse(source) catch mistake { fail mistake_in(file.text(), mistake) }
  if not book.modes.has(mode) {
    fail Refusal { message: "{file.text()} has no mode {mode}. It has {book.modes.join(", ")}" }
  }

  book
}

fn speak(rules: cli.File, trees: cli.FileOrDash, options: Options) -> u8 {
  book = load_rules(rules, options.mode)
  detail = options.detail(book, options.mode)
  print(report.speak(book, load_trees(trees), options.mode, detail), trees)
  0
}

fn expand(rules: cli.File, trees: cli.FileOrDash, place: Place, options: Options) -> u8 {
  book = load_rules(rules, options.mode)
  expanded = expansion(book, load_trees(trees), place, options)
    else fail Refusal { message: "{name_of(trees)} has no place {place}" }
  print(expanded, trees)
  0
}

// Returns none if there's no such place.
fn expansion(book: Rulebook, trees: [Tree], asked: Place, options: Options) -> Report? {
  proved require are_numbered(trees)
  proved require asked.is_more() or book.modes.has(options.mode)

  // She never hears more of a "more" place than its own mode's budget, unless she asks to.
  claim if asked.is_more()
      and not options.full
      and result is some(said)
      and book.modes.get(asked.mode) is some(mode)
      and (options.budget else book.budget(mode)) is some(words) {
    said.lines[0].bytes.word_list().size <= words
  }

  place = report.place_meant(book, options.mode, asked)
  report.expand(book, trees, place, options.detail(book, try book.modes.get(place.mode)))
}

// A "more" place says exactly the same whatever --mode it's expanded with.
pub proof fn a_more_place_ignores_the_mode_option(
  book: Rulebook,
  trees: [Tree],
  place: Place,
  options: Options,
  other_mode: Text,
) {
  require are_numbered(trees), place.is_more()

  claim if expansion(book, trees, place, options) returns said {
    if expansion(book, trees, place, Options { ..options, mode: other_mode }) returns also_said {
      also_said == said
    }
  }
}

fn check(rules: cli.File, trees: cli.FileOrDash, options: CheckOptions) -> u8 {
  book = load_rules(rules, options.mode)
  samples = load_trees(trees)
  warnings = report.speak(book, samples, options.mode, :everything).warnings
  Console.print(
    "{warnings.size.with_noun("warning", "warnings")} for {samples.size.with_noun("tree", "trees")}."
  )
  for warning in warnings { Console.print(warning_text(warning, trees)) }
  if warnings.is_empty() { 0 } else { 1 }
}

fn print(said: Report, trees: cli.FileOrDash) {
  for line in said.lines { Console.print(line) }
  for warning in said.warnings { io.print_error(warning_text(warning, trees)) }
}

fn warning_text(warning: Warning, trees: cli.FileOrDash) -> Text {
  "warning: {name_of(trees)}, line {warning.line}: {warning.message}"
}

fn run(command: Command) -> u8 {
  match command {
    :speak(rules, trees, options) => speak(rules, trees, options)
    :expand(rules, trees, place, options) => expand(rules, trees, place, options)
    :check(rules, trees, options) => check(rules, trees, options)
  }
}

fn main() -> u8 {
  command = cli.read<Command>("aloud") catch e { return cli.report(e) }
  exit_code = run(command) catch refusal {
    io.print_error("error: {refusal.message}")
    return 2
  }

  // The runtime reports lost output in these same words, but only if the exit code is 0. It ends
  // quietly with 141 for a closed pipe, whatever the code.
  if exit_code != 0 and Stdout.flush() is :failed(reason) and reason is not :closed {
    io.print_error("The program couldn't write its standard output.")
    return 101
  }

  exit_code
}
