// The command line, and all reading and writing of files.
import cli
import io
import system
import ./cells
import ./folding
import ./reader
import ./refusal { Refusal }
import ./roster { Mistake, Roster }
import ./selection
import ./source { Source }
import ./writer

// Folds the editions of a text into one conditional source, and expands it again.
type Command =
  | fold(table: cli.File, folder: cli.File, Intake)  // make a source from the copies
  | expand(source: cli.File, edition: Text, Output)  // print one edition's text
  | publish(source: cli.File, Publish)  // write every edition to a folder
  | add(source: cli.File, table: cli.File, folder: cli.File, Intake)  // add new editions
  | retire(source: cli.File, names: List<Text>, Retire)  // drop editions or titles from a source
  | simplify(source: cli.File, Output)  // rewrite a source's conditions
  // set a cell for some editions or titles
  | set(source: cli.File, column: Text, value: Text, names: List<Text>, SetCells)

data Intake {
  out: cli.File?,                // write the source to this file, and not to standard output
  extension: Extension = "txt",  // each copy is FOLDER/EDITION.EXTENSION
}

data Output {
  out: cli.File?,  // write to this file, and not to standard output
}

data Publish {
  into: cli.File,                // the folder, which is made if it's missing
  extension: Extension = "txt",  // each file is named EDITION.EXTENSION
}

data Retire {
  matching: Text?,  // retire the editions that meet this condition, too
  out: cli.File?,   // write the source to this file, and not to standard output
}

data SetCells {
  matching: Text?,  // set it for the editions that meet this condition, too
  out: cli.File?,   // write the source to this file, and not to standard output
}

type Extension = Text
  where not it.is_empty() and it[0] != '.' and not it.has('/'), "has to be a word such as html"

Command is cli.Cli
Intake is cli.Cli { out as "-o --out FILE" }
Output is cli.Cli { out as "-o --out FILE" }
Retire is cli.Cli { matching as "--where CONDITION", out as "-o --out FILE" }
SetCells is cli.Cli { matching as "--where CONDITION", out as "-o --out FILE" }
Publish is cli.Cli { into as "--into FOLDER" }

// A file is only written by `io.update`, which replaces it whole while other runs wait their turn.
claim never uses files except [files.read, io.save_or_print, io.update, io.make_folders, io.lock]

claim before io.save_or_print(out, _) {
  if out is some(file) { is_stream(file) }
}

// The disk has said that this isn't a plain file, or that it's a link that leads to standard error
// or can't be replaced.
spec fn is_stream(file: Path) -> Bool {
  (any io.stat(path) returned found { path == file and found is some(it) and it.kind is not :file })
    or ((io.is_same_file(file, standard_error()) returned true or io.update(file, _, _, _) failed _)
      and any io.stat_no_follow(path) returned found {
        path == file and found is some(it) and it.kind is :link
      })
}

// A source's text is only made where it's checked.
claim never uses writer.write except [folding.compose]
claim never uses writer.write_table except [folding.compose, cells.set_value, cells.set_trait]

fn run(command: Command) {
  match command {
    :fold(table_file, folder, options) =>
      fold(table_file.path(), folder.path(), options.extension, options.out?.path())
    :expand(file, name, output) => expand(file.path(), name, output.out?.path())
    :publish(file, options) => publish(file.path(), options.into.path(), options.extension)
    :add(file, table_file, folder, options) => add_editions(
      file.path(),
      table_file.path(),
      folder.path(),
      options.extension,
      options.out?.path(),
    )
    :retire(file, names, options) =>
      retire(file.path(), names, options.matching, options.out?.path())
    :simplify(file, output) =>
      rewrite(file.path(), output.out?.path(), source => folding.simplify(source))
    :set(file, heading, value, names, options) => {
      request = cells.Request { heading, value, names, matching: options.matching }
      set(file.path(), request, options.out?.path())
    }
  }
}

fn fold(table_file: Path, folder: Path, extension: Str, out: Path?) {
  // Only `out` is written, and it's neither the table nor a copy.
  claim never uses files except [deliver, io.is_same_file, io.read_text]
  claim before io.read_text(input, _) { differs_from(input, out) }
  claim before deliver(target, _) { target == out and inputs_are_untouched() }

  deliver(out, () => {
    (editions, copies) = read_editions(table_file, folder, extension, out)
    folding.fold(editions, copies)
  })
}

fn add_editions(source_file: Path, table_file: Path, folder: Path, extension: Str, out: Path?) {
  // Only `out` is written, and it's neither the table nor a copy. It may be the source.
  claim never uses files except [deliver, io.is_same_file, io.read_text, read_source]
  claim before io.read_text(input, _) { differs_from(input, out) }
  claim before deliver(target, _) { target == out and inputs_are_untouched() }

  deliver(out, () => {
    (newcomers, copies) = read_editions(table_file, folder, extension, out)
    folding.add(read_source(source_file), newcomers, copies) catch roster.Clash(clash) {
      fail Refusal { message: "{table_file}: {clash.message}" }
    }
  })
}

// Reads a table and the copy for each of its rows, none of which may be `out`.
fn read_editions(
  table_file: Path,
  folder: Path,
  extension: Str,
  out: Path?,
) -> (Roster, List<Text>) {
  text = read_input(table_file, out)
  editions = roster.parse(text) catch mistake { fail refusal_for(table_file, mistake) }
  (editions, copy_files(editions, folder, extension).map(file => read_input(file, out)))
}

fn read_input(file: Path, out: Path?) -> Text {
  protect_input(file, out)
  io.read_text(file)
}

fn expand(source_file: Path, name: Str, out: Path?) {
  claim never uses files except [deliver, io.is_same_file, read_source]
  claim before read_source(input) { differs_from(input, out) }
  claim before deliver(target, _) { target == out and inputs_are_untouched() }

  deliver(out, () => {
    protect_input(source_file, out)
    source = read_source(source_file)
    edition = source.roster.editions.first_where(edition => edition.name() == name)
      else fail Refusal { message: "no edition is called '{name}'" }

    source.expand(edition)
  })
}

fn publish(source_file: Path, folder: Path, extension: Str) {
  claim never uses files except [files.read, io.make_folders, io.lock, io.update]
  claim before io.update(target, _, _, _) { differs_from(source_file, target) }

  // Pages are only written during the folder's turn, from a source that was read in that turn. Only
  // one that can't be read twice may be older.
  claim before io.update(_, _, _, _) {
    io.lock returned _
      and (is_read_once(source_file) returned true
        or after io.lock(_, _, _) returned _ { read_source(source_file) returned _ })
  }

  claim before io.lock(locked, _, is_shared) { locked == turn_of(folder) and not is_shared }

  // A source that's refused mustn't leave a new folder behind.
  var kept: Source? = none
  if not (io.stat(folder) is some(stat) and stat.kind is :folder) {
    tried = read_source(source_file)
    if is_read_once(source_file) { kept = tried }
  }

  io.make_folders(folder)
  _turn = io.lock(turn_of(folder))
  write_pages(kept else read_source(source_file), source_file, folder, extension)
}

// The lock is on the folder itself, so no file is left among the pages.
fn turn_of(folder: Path) -> Path { "{folder}/" }

fn write_pages(source: Source, source_file: Path, folder: Path, extension: Str) {
  claim before io.update(target, _, _, _) { differs_from(source_file, target) }

  files = copy_files(source.roster, folder, extension)
  for file in files { protect_input(source_file, file) }

  for row, edition in source.roster.editions {
    io.update(files[row], _ => {
      // The check above refuses before any page is written, but only this one is sure.
      protect_input(source_file, files[row])
      source.expand(edition).into_bytes()
    })
  }
}

fn retire(source_file: Path, names: [Text], matching: Text?, out: Path?) {
  rewrite(source_file, out, source => {
    rows = selection.chosen_rows(names, matching, source.roster)
    folding.retire(source, rows) else fail Refusal { message: "that would retire every edition" }
  })
}

fn rewrite(source_file: Path, out: Path?, change: fn(Source) -> Text fails Refusal) {
  claim before deliver(target, _) { target == out and inputs_are_untouched() }

  deliver(out, () => change(read_source(source_file)))
}

fn set(source_file: Path, request: cells.Request, out: Path?) {
  claim before deliver_with_note(target, _) { target == out and inputs_are_untouched() }

  warnings = deliver_with_note(out, () => {
    text = read_source_text(source_file)
    cells.apply(request, text, parse_source(source_file, text))
  })

  for warning in warnings { io.print_error("editions: warning: {warning}") }
}

// Saves or prints what `make` returns. Other runs can't replace the output while `make` runs, so
// that's the place to read an input that may be the same file, or to ask whether it is.
fn deliver(out: Path?, make: readonly fn() -> Text fails Refusal | io.Error) {
  claim before deliver_with_note(target, _) { target == out }

  deliver_with_note(out, () => (make(), ()))
}

// `make` may run more than once, so it can't report anything itself. It gives a note with each
// text, and this returns the note on the text that was written.
fn deliver_with_note<Note: Owned>(
  out: Path?,
  make: readonly fn() -> (Text, Note) fails Refusal | io.Error,
) -> Note {
  claim before io.update(target, _, _, _) { out == target }
  claim before io.save_or_print(target, _) {
    target == out and if out is some(file) { is_stream(file) }
  }

  destination = destination_of(out)
  if destination is :file(file) and try_to_replace(file, make) is some(note) { return note }

  (text, note) = make()
  if destination is :link_to_stdout {
    io.with_stdout(add => add(text))
  } else {
    io.save_or_print(out, add => add(text))
  }

  note
}

type Destination = file(Path) | link_to_stdout | stream

// A link to a standard stream is never tried as a file, since the library would report a denial.
fn destination_of(out: Path?) -> Destination {
  file = out else return :stream
  if is_link_to(file, "/dev/stdout") { return :link_to_stdout }
  if io.stat(file) is some(stat) and stat.kind is not :file { return :stream }
  if is_link_to(file, standard_error()) { :stream } else { :file(file) }
}

// Returns none, without calling `make`, for a link such as /dev/fd/3. That's a stream, even if it's
// going to a plain file.
fn try_to_replace<Note>(
  file: Path,
  make: readonly fn() -> (Text, Note) fails Refusal | io.Error,
) -> Note? {
  var has_turn = false, last_note: Note? = none
  io.update(file, _ => {
    has_turn = true
    (text, note) = make()
    last_note = note
    text.into_bytes()
  }) catch io.Error(error) {
    if has_turn or error.reason is not :invalid | :denied or not is_link(file) { fail error }
    return none
  }

  last_note else panic("an update that succeeds has made its text")
}

fn is_read_once(file: Path) -> Bool { not (io.stat(file) is some(stat) and stat.kind is :file) }

fn is_link(file: Path) -> Bool { io.stat_no_follow(file) is some(stat) and stat.kind is :link }

// A stream that can't be looked at mustn't stop a save. If the fault is the link's, the save says
// so.
fn is_link_to(file: Path, stream: Path) -> Bool {
  is_link(file) and (io.is_same_file(file, stream) catch _ { false })
}

// This is a function so that a claim can name it.
fn standard_error() -> Path { "/dev/stderr" }

// No input has been read yet, or compared with the output.
spec fn inputs_are_untouched() -> Bool {
  io.read never called and io.read_text never called and io.is_same_file never called
}

fn copy_files(roster: Roster, folder: Path, extension: Str) -> List<Path> {
  var files = List<Path>()
  for edition in roster.editions { files.push("{folder}/{edition.name()}.{extension}") }
  files
}

// The disk has said that the output, if there is one, is another file than this input.
spec fn differs_from(input: Path, out: Path?) -> Bool {
  if out is some(file) { io.is_same_file(input, file) returned false } else { true }
}

// This can miss an input that's being replaced, unless it's called during the output's turn.
fn protect_input(input: Path, out: Path?) {
  file = out else return
  if io.is_same_file(input, file) {
    fail Refusal { message: "{file}: the output would overwrite an input" }
  }
}

fn read_source(file: Path) -> Source { parse_source(file, read_source_text(file)) }

fn read_source_text(file: Path) -> Text {
  io.read(file).into_text() else fail io.error(file, :not_utf8)
}

fn parse_source(file: Path, text: Str) -> Source {
  reader.parse(text) catch mistake { fail refusal_for(file, mistake) }
}

fn refusal_for(file: Path, mistake: Mistake) -> Refusal {
  Refusal { message: "{file}:{mistake.line}: {mistake.message}" }
}

fn main() -> u8 {
  command = cli.read<Command>("editions", reject_repeats: true) catch e { return cli.report(e) }
  run(command) catch e {
    return match e {
      Refusal(refusal) => io.report(1, "editions: {system.unquoted_line(refusal.message)}")
      io.Error(error) => io.report(2, "editions: {error}")
    }
  }

  0
}
