// The keylay command: it reads the arguments and files, and reports what the other modules find.
import cli
import io
import system
import ./compiled
import ./inheritance
import ./layout { Layout }
import ./source { Declaration }
import ./symbols
import ./ways

// A file is saved only if it holds a layout in which a way was found for each required character.
claim before io.save(_, file) {
  any ways.find(layout) returned _ { compiled.decode(file) == layout.tables }
}

claim never uses files except [files.read, io.save]

// Compiles keyboard layouts, and checks that each can type the alphabet that it requires.
type Command =
  | compile(sources: Sources, Compile)  // check a layout, and write its binary table

type Sources = List<cli.File> where it.size > 0

data Compile {
  out: cli.File,  // where to write the table
  layout: Text?,  // which layout to compile, if the sources have several
}

Command is cli.Cli
Compile is cli.Cli { out as "-o --out TABLE", layout as "-l --layout NAME" }

table Trouble  | exit_code: u8 {
  refused      | 1
  cannot_start | 2
  cannot_write | 3
}

data Failure { trouble: Trouble, message: Text }

fn compile(sources: [cli.File], options: Compile) {
  layout = read_layout(sources, options.layout)
  _ = ways.find(layout) catch e {
    message = "layout {layout.tables.name} can't type {symbols.spell_chars(e.chars)}"
    fail Failure { trouble: :refused, message }
  }

  out = options.out.path()
  {
    if sources.any(file => io.is_same_file(file.path(), out)) {
      fail Failure { trouble: :cannot_start, message: "--out is one of the sources" }
    }

    io.save(out, compiled.encode(layout.tables))
  } catch io.Error(e) {
    fail Failure { trouble: :cannot_write, message: e.unquoted() }
  }
}

fn read_layout(sources: [cli.File], name: Str?) -> Layout {
  {
    var declarations = List<Declaration>()
    for file in sources {
      declarations.append(source.parse(file.text(), io.read_text(file.path())))
    }

    inheritance.flatten(declarations, name)
  } catch e {
    fail match e {
      source.Mistake(mistake) => Failure {
        trouble: :refused,
        message: "{mistake.place}: {mistake.message}",
      }
      inheritance.NoChoice(choice) => Failure { trouble: :cannot_start, message: choice.message }
      io.Error(error) => Failure { trouble: :cannot_start, message: error.unquoted() }
    }
  }
}

fn main() -> u8 {
  command = cli.read<Command>("keylay") catch e { return cli.report(e) }
  run(command) catch e {
    return io.report(e.trouble.exit_code, "keylay: {system.unquoted_line(e.message)}")
  }

  0
}

fn run(command: Command) {
  match command {
    :compile(sources, options) => compile(sources, options)
  }
}
