// shuffler FILE OUT TABLE
//
// Shows the outline of FILE for the writer to rearrange. Saving writes the new document to OUT, and
// its old and new numbers to TABLE.
import cli
import io
import printf
import screen_io { ScreenIo }
import terminal
import extra/term_ui as ui
import ./app { App, SaveRequest }
import ./document { Document }
import ./editor { Editor }
import ./markdown
import ./rewrite
import ./saving { Files }
import ./sections
import ./view

// A file is only ever written by a save, which looks first that it isn't the original.
claim never uses files except [io.read, io.exists, io.stat, io.is_same_file, Files.save]

// Rearranges the numbered sections of a Markdown text, and keeps its references right.
data Options {
  file: cli.File,   // the text to open, which is never changed
  out: cli.File,    // where to save the new text
  table: cli.File,  // where to save the table of old and new numbers
}

Options is cli.Cli { file as "FILE", out as "OUT", table as "TABLE" }

type Failure { message: LogLine }

// How long the program has to finish after a signal such as SIGTERM.
const time_to_stop = 5s

// Takes over the terminal, runs the view until it ends, and then puts the terminal back.
fn run_on_screen(edit app: App, files: Files) -> ui.Ending {
  (ending, received) = terminal.full_screen(time_to_stop, screen => with ScreenIo = screen.io() {
    ui.run(edit app, (edit draft, edit provider) => with ui.View = edit provider {
      view.show(edit draft)
      if draft.save_request.take() is some(request) { save(edit draft, files, request) }
    })
  })

  // If a signal stopped the program, it exits by that signal once main has returned.
  if received is some(signal) { Signals.exit_with_signal(signal) }
  ending
}

// A failure is shown and the session goes on, so that the writer can try again.
fn save(edit app: App, files: Files, request: SaveRequest) {
  try_to_save(edit app, files, request) catch e { app.notice = "Not saved: {e}" }
}

fn try_to_save(edit app: App, files: Files, request: SaveRequest) {
  // The text and the table are both made from the outline that's on the screen.
  spec shown = old app.editor
  claim before Files.save(_, text, table, _) {
    text == rewrite.new_text(shown.document.value, shown.outline.value)
      and table == rewrite.number_table(shown.document.value, shown.outline.value)
  }

  // Without a yes, it replaces only what the session wrote itself.
  claim before Files.save(_, _, _, _) {
    request is :confirmed or Files.obstacle(files, old app.written) returned none
  }

  claim before App.mark_saved(_) { Files.save returned _ }

  if request is :ask_first and files.obstacle(app.written) is some(obstacle) {
    app.mode = :confirming_replace(obstacle)
    return
  }

  (source, outline) = (app.editor.document, app.editor.outline)
  files.save(
    rewrite.new_text(source.value, outline.value),
    rewrite.number_table(source.value, outline.value),
    edit app.written,
  )
  app.mark_saved()
  app.notice = "Saved {files.text.display()} and {files.table.display()}."
}

fn load(path: Path, written_as: Str) -> Document {
  Document.read(io.read(path), written_as.cut_last('/').1 else written_as) catch e {
    message: LogLine = match e {
      io.Error(problem) => "{problem}"
      document.NoSections(_) => "the text has no numbered headings, such as ## 4.2 Sick leave"
      sections.NoChapter(first) =>
        "section {first.number} at line {first.line} needs a numbered chapter heading above it"
      markdown.UnclosedBlock(block) =>
        "the code block or comment at line {block.line} is never closed"
    }

    fail Failure { message }
  }
}

fn run(options: Options) -> ui.Ending {
  files = Files {
    original: options.file.path(),
    text: options.out.path(),
    table: options.table.path(),
  }

  original = load(files.original, options.file.text())
  if options.out.setting() == options.table.setting() {
    fail Failure { message: "{saving.Clash.same_output}" }
  }

  files.check_apart() catch e { fail Failure { message: "{e}" } }

  var app = App.new(options.file.setting(), Editor.new(original))
  ending = run_on_screen(edit app, files) catch e {
    fail Failure { message: "can't use the terminal: {e}" }
  }

  for warning in app.saved_warnings.value {
    for line in warning.lines() { Console.print(printf.replace_control_chars(line)) }
  }

  ending
}

fn main() -> u8 {
  options = cli.read<Options>("shuffler") catch e { return cli.report(e) }
  ending = run(options) catch failure { return io.report(1, "shuffler: {failure.message}") }
  match ending {
    :quit => 0
    :interrupted => 130  // as a shell reports Ctrl-C
  }
}
