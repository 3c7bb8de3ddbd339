// The keylay command: it reads the arguments and files, and reports what the other modules find.
import cli
import io
import system
import ./accents
import ./compiled
import ./decompile
import ./inheritance
import ./keys { Keystroke }
import ./layout { Layout, RequiredTwice }
import ./layout_name { read_name }
import ./learned { Learned }
import ./lesson
import ./lesson_text
import ./pairs
import ./quick
import ./source { Declaration }
import ./symbols
import ./turkish { DotsMixed }
import ./turkish_rules { lacks_twin }
import ./typing
import ./warnings
import ./ways { Way }

// A file is saved only if it holds a layout in which a way was found for each required character.
claim before io.save(_, file) {
  any ways.find(layout) returned _ { compiled.decode(file) == layout.tables }
}

// It holds the very layout that was flattened from the sources.
claim before io.save(_, file) {
  any inheritance.flatten(_, _) returned layout { compiled.decode(file) == layout.tables }
}

// A layout that requires ı or İ is never saved in silence with a sequence that has no twin.
claim before io.save(_, _) {
  every inheritance.flatten(_, _) returned layout {
    every sequence in layout.tables.sequences {
      if lacks_twin(layout.tables, sequence.symbols) { Log.line called }
    }
  }
}

// An ordinary file is replaced only if it was found to be empty, or to begin as a table does.
claim before io.save(path, _) {
  any io.stat(examined) returned found {
    examined == path
      and if found is some(stat) and stat.kind is :file {
        every contents: List<u8> {
          if io.holds(path.display(), contents) {
            contents.is_empty() or contents.starts_with("KLAY\u{1}")
          }
        }
      }
  }
}

// Whatever a command replays, lists, teaches or decompiles has passed the checks of `load`.
claim before replay_line(used, _, _) {
  any load(_) returned loaded { used.tables == loaded.tables }
}

claim before print_ways(used) {
  any load(_) returned loaded { used.tables == loaded.tables }
}

claim before lesson.plan(used, _, _) {
  any load(_) returned loaded { used.tables == loaded.tables }
}

claim before decompile.to_source(tables) {
  any load(_) returned loaded { tables == loaded.tables }
}

claim never uses files except [files.read, io.save]

// Compiles keyboard layouts, and checks that each can type the alphabet that it requires.
type Command =
  | compile(sources: Sources, Compile)  // check a layout, and write its binary table
  // print what keystrokes type, from here or standard input
  | replay(table: cli.File, keystrokes: List<Text>)
  | ways(table: cli.File)       // print a shortest way to type each required character
  | decompile(table: cli.File)  // print a table as a layout's source
  // print the keystrokes for each line of a text, from a file or standard input
  | lesson(table: cli.File, file: cli.File?, Lesson)

type Sources = List<cli.File> where it.size > 0

data Compile {
  out: cli.File,  // where to write the table
  layout: Text?,  // which layout to compile, if the sources have several
}

data Lesson {
  only: Text?,  // the keys that may be pressed, such as C01-C11,space,shift
  steps: Bool,  // print a worksheet, with a row for each character
  quick: Bool,  // leave out the space bar after a lone accent, where the line doesn't need it
}

Command is cli.Cli
Compile is cli.Cli { out as "-o --out TABLE", layout as "-l --layout NAME" }
Lesson is cli.Cli { only as "--only KEYS" }

table Trouble  | exit_code: u8 {
  refused      | 1
  cannot_start | 2
  cannot_write | 3
}

data Failure { trouble: Trouble, message: Text }

// An io.Error that isn't passed through this reaches `main`, which takes it for one in reading.
fn write_failure(error: io.Error) -> Failure {
  Failure { trouble: :cannot_write, message: error.unquoted() }
}

fn compile(sources: [cli.File], options: Compile) {
  layout = read_layout(sources, options.layout.map(name => read_name(name)))
  check_alphabet(layout)
  warn_about_caps_lock(layout)

  out = options.out.path()
  found = {
    if sources.any(file => io.is_same_file(file.path(), out)) {
      fail Failure { trouble: :cannot_start, message: "--out is one of the sources" }
    }

    io.stat(out)
  } catch io.Error(e) {
    fail write_failure(e)
  }

  if found is some(stat) and stat.kind is :file { refuse_unless_table(options.out) }
  io.save(out, compiled.encode(layout.tables)) catch e { fail write_failure(e) }
}

fn warn_about_caps_lock(layout: Layout) {
  claim every sequence in layout.tables.sequences {
    if lacks_twin(layout.tables, sequence.symbols) { Log.line called }
  }

  for warning in warnings.find(layout) { warn(warning) }
}

// Only the beginning is read, so that a damaged table can be compiled again. An empty file passes
// too, since it has nothing to lose.
fn refuse_unless_table(file: cli.File) {
  var start = List.filled(compiled.signature_size, u8(0))
  size = io.open(file.path()).read_at(0, edit start)
  if size > 0 and not compiled.begins_as_table(start[..size]) {
    fail Failure { trouble: :cannot_start, message: "{file.text()} isn't a compiled table" }
  }
}

fn read_layout(sources: [cli.File], name: Str?) -> Layout {
  var declarations = List<Declaration>()
  for file in sources {
    declarations.append(source.parse(file.text(), io.read_text(file.path())))
  }

  inheritance.flatten(declarations, name)
}

// Refuses a layout that can't type its alphabet, which only a search for the ways can tell.
fn check_alphabet(layout: Layout) { _ = find_ways(layout) }

fn find_ways(layout: Layout) -> List<Way> {
  ways.find(layout) catch e {
    message = "layout {layout.tables.name} can't type {symbols.spell_chars(e.chars)}"
    fail Failure { trouble: :refused, message }
  }
}

// Reads a compiled file, and holds it to the same rules as a source, since anyone can make one.
fn load(file: cli.File) -> Layout {
  claim if succeeds {
    any io.read(path, _) returned contents {
      path == file.path() and compiled.decode(contents) == result.tables
    }
  }

  claim if succeeds {
    every char in result.tables.required { ways.can_type(result, char) }
  }

  contents = io.read(file.path())
  tables = compiled.decode(contents) catch e {
    fail Failure { trouble: :refused, message: "{file.text()}: {e.message}" }
  }

  layout = Layout(tables) catch e {
    fault = match e {
      RequiredTwice(repeat) => "requires {symbols.spell_char(repeat.letter)} twice"
      DotsMixed(mixed) => mixed.complaint()
      pairs.PairedTwice(_) | accents.Ambiguous(_) => "contradicts itself"
    }

    fail Failure { trouble: :refused, message: "{file.text()}: the compiled layout {fault}" }
  }

  check_alphabet(layout)
  layout
}

fn replay(layout: Layout, arguments: [Text]) {
  if not arguments.is_empty() { return replay_line(layout, arguments.join(" "), "") }

  var line_number = 0
  io.each_stdin_line(line => {
    line_number += 1
    replay_line(layout, line.utf8_lossy(), "line {line_number}: ")
  })
}

// `place` begins any message about this line.
fn replay_line(layout: Layout, line: Str, place: Str) {
  keystrokes = line.words().map(word => keys.parse_keystroke(word) else {
    message = "{place}`{word}` isn't a keystroke, such as D01, shift+altgr+D01, space or caps"
    fail Failure { trouble: :refused, message }
  })

  outcome = typing.replay(layout, keystrokes)
  Console.print(outcome.text())
  if not outcome.waiting.is_empty() {
    warn("{place}{symbols.spell_symbols(outcome.waiting)} is still waiting for a key")
  }
}

fn print_ways(layout: Layout) {
  for way in find_ways(layout) { print_row(way.char, way.keystrokes) }
}

fn print_row(char: Char, keystrokes: [Keystroke]) {
  Console.print("{symbols.spell_char(char)}\t{keys.spell_keystrokes(keystrokes)}")
}

fn print_lesson(table: cli.File, file: cli.File?, options: Lesson) {
  known = read_learned(options.only)
  layout = load(table)
  lines = read_lesson(file)
  runs = lesson.plan(layout, known, lines)
  for at, run in take runs {
    if options.steps {
      var steps = lesson.split_into_steps(layout, run)
      if options.quick { steps = quick.shorten_steps(layout, steps) }
      print_worksheet(lines[at], steps)
    } else {
      print_run(if options.quick { quick.shorten(layout, run) } else { run })
    }
  }
}

fn print_run(run: [Keystroke]) { Console.print(keys.spell_keystrokes(run)) }

fn print_worksheet(line: [Char], steps: lesson.Steps) {
  for at, step in steps.cut(steps.run) { print_row(line[at], step) }
  Console.print("")
}

fn read_learned(only: Str?) -> Learned {
  learned.parse(only else return learned.whole_keyboard) catch e {
    message =
      "--only: `{e.item}` isn't a key, a range within a row such as C01-C11, shift, altgr or caps"
    fail Failure { trouble: :cannot_start, message }
  }
}

fn read_lesson(file: cli.File?) -> List<List<Char>> {
  contents = io.reader_or_stdin(file?.path()).read_all()
  lesson_text.read_lines(contents.utf8() else {
    name = file?.text() else "standard input"
    fail Failure { trouble: :cannot_start, message: "{name}: the text isn't UTF-8" }
  })
}

fn warn(message: Str) { Log.line("keylay: warning: {system.unquoted_line(message)}") }

fn report(trouble: Trouble, message: Str) -> u8 {
  io.report(trouble.exit_code, "keylay: {system.unquoted_line(message)}")
}

fn main() -> u8 {
  command = cli.read<Command>("keylay") catch e { return cli.report(e) }
  carry_out(command) catch e {
    return match e {
      Failure(failure) => report(failure.trouble, failure.message)
      io.Error(error) => report(:cannot_start, error.unquoted())
      inheritance.NoChoice(choice) => report(:cannot_start, choice.message)
      source.Mistake(mistake) => report(:refused, "{mistake.place}: {mistake.message}")
      lesson.Refused(refused) => {
        for obstacle in refused.obstacles { io.print_error(obstacle.message()) }
        Trouble.refused.exit_code
      }
    }
  }

  0
}

fn carry_out(command: Command) {
  match command {
    :compile(sources, options) => compile(sources, options)
    :replay(file, keystrokes) => replay(load(file), keystrokes)
    :ways(file) => print_ways(load(file))
    :decompile(file) => for line in decompile.to_source(load(file).tables).lines() {
      Console.print(line)
    }
    :lesson(table, file, options) => print_lesson(table, file, options)
  }
}
