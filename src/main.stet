// The command line, and all reading and writing of files.
import cli
import io
import system
import ./reader
import ./roster { Mistake }
import ./source { Source }

// Folds the editions of a text into one conditional source, and expands it again.
type Command =
  | expand(source: cli.File, edition: Text, Output)  // print one edition's text
  | publish(source: cli.File, Publish)               // write every edition's text to a folder

data Output {
  out: cli.File?,  // write to this file, and not to standard output
}

data Publish {
  into: cli.File,                // the folder, which is made if it's missing
  extension: Extension = "txt",  // each file is named EDITION.EXTENSION
}

type Extension = Text
  where not it.is_empty() and it[0] != '.' and not it.has('/'), "has to be a word such as html"

Command is cli.Cli
Output is cli.Cli { out as "-o --out FILE" }
Publish is cli.Cli { into as "--into FOLDER" }

// Something is wrong with what the command was given.
data Refusal { message: Text }

fn run(command: Command) {
  match command {
    :expand(file, name, output) => expand(file.path(), name, output.out?.path())
    :publish(file, options) => publish(file.path(), options.into.path(), options.extension)
  }
}

fn expand(source_file: Path, name: Str, out: Path?) {
  source = parse_source(source_file, io.read(source_file))
  edition = source.roster.editions.first_where(edition => edition.name() == name)
    else fail Refusal { message: "no edition is called '{name}'" }

  protect_inputs([source_file], out)
  io.save_or_print(out, add => add(source.expand(edition)))
}

fn publish(source_file: Path, folder: Path, extension: Str) {
  source = parse_source(source_file, io.read(source_file))
  files = copy_files(source.roster, folder, extension)
  for file in files { protect_inputs([source_file], file) }

  io.make_folders(folder)
  for row, edition in source.roster.editions { io.save(files[row], source.expand(edition)) }
}

fn copy_files(roster: roster.Roster, folder: Path, extension: Str) -> List<Path> {
  var files = List<Path>()
  for edition in roster.editions { files.push("{folder}/{edition.name()}.{extension}") }
  files
}

fn protect_inputs(inputs: [Path], out: Path?) {
  file = out else return
  if inputs.any(input => io.is_same_file(input, file)) {
    fail Refusal { message: "{file}: the output would overwrite an input" }
  }
}

fn parse_source(file: Path, contents: [u8]) -> Source {
  text = contents.utf8() else fail io.error(file, :not_utf8)
  reader.parse(text) catch mistake { fail refusal_for(file, mistake) }
}

fn refusal_for(file: Path, mistake: Mistake) -> Refusal {
  Refusal { message: "{file}:{mistake.line}: {mistake.message}" }
}

fn main() -> u8 {
  command = cli.read<Command>("editions") catch e { return cli.report(e) }
  run(command) catch e {
    return match e {
      Refusal(refusal) => io.report(1, "editions: {system.unquoted_line(refusal.message)}")
      io.Error(error) => io.report(2, "editions: {error}")
    }
  }

  0
}
