// The command line. This is the only module that reads files or prints.
import cli
import io
import ./notation { Mistake }
import ./reading { Narrator }
import ./rulebook { Rulebook }
import ./speech
import ./tree { Tree }

// Turns syntax trees into speakable text, by your own rules.
type Command =
  | speak(rules: cli.File, trees: cli.FileOrDash)  // speak each tree, on a line of its own

Command is cli.Cli

// Stops the run with exit code 2.
type Refusal { message: Text }

fn mistake_in(file: Str, mistake: Mistake) -> Refusal {
  Refusal { message: "{file}, line {mistake.line}: {mistake.message}" }
}

fn read_text(path: Path?, name: Str) -> Text {
  bytes = io.reader_or_stdin(path).read_all() catch e { fail Refusal { message: "{e.unquoted()}" } }
  bytes.into_text() else fail Refusal { message: "{name}: the text isn't UTF-8" }
}

fn name_of(file: cli.FileOrDash) -> Str {
  if file.file() is none { "standard input" } else { file.text() }
}

fn load_trees(file: cli.FileOrDash) -> List<Tree> {
  source = read_text(file.path(), name_of(file))
  notation.read_trees(source) catch mistake { fail mistake_in(name_of(file), mistake) }
}

fn load_rules(file: cli.File) -> Rulebook {
  source = read_text(file.path(), file.text())
  rulebook.parse(source) catch mistake { fail mistake_in(file.text(), mistake) }
}

fn speak(rules: cli.File, file: cli.FileOrDash) -> u8 {
  book = load_rules(rules)
  var narrator = Narrator.new(book)
  for tree in load_trees(file) { Console.print(speech.render(narrator.read_tree(tree))) }
  warn_of_ties(narrator, name_of(file))
  0
}

fn warn_of_ties(narrator: Narrator, file: Str) {
  for rule_lines, line in narrator.ties {
    tied = rule_lines.map(number => "{number}").join(" and ")
    io.print_error(
      "warning: {file}, line {line}: the rules on lines {tied} tie. The first is used."
    )
  }
}

fn run(command: Command) -> u8 {
  match command {
    :speak(rules, trees) => speak(rules, trees)
  }
}

fn main() -> u8 {
  command = cli.read<Command>("aloud") catch e { return cli.report(e) }
  run(command) catch refusal {
    io.print_error("error: {refusal.message}")
    2
  }
}
