// shuffler FILE
//
// Shows the outline of FILE, for the writer to rearrange.
import cli
import io
import screen_io { ScreenIo }
import terminal
import extra/term_ui as ui
import ./app { App }
import ./document { Document }
import ./editor { Editor }
import ./markdown
import ./view

// Rearranges the numbered sections of a Markdown text, and keeps its references right.
data Options {
  file: cli.File,  // the text to open, which is never changed
}

Options is cli.Cli { file as "FILE" }

type Failure { message: LogLine }

// How long the program has to finish after a signal such as SIGTERM.
const time_to_stop = 5s

// Takes over the terminal, runs the view until it ends, and then puts the terminal back.
fn run_on_screen(edit app: App) -> ui.Ending {
  (ending, received) = terminal.full_screen(time_to_stop, screen => with ScreenIo = screen.io() {
    ui.run(edit app, (edit draft, edit provider) => with ui.View = edit provider {
      view.show(edit draft)
    })
  })

  // If a signal stopped the program, it exits by that signal once main has returned.
  if received is some(signal) { Signals.exit_with_signal(signal) }
  ending
}

fn load(path: Path) -> Document {
  Document.read(io.read(path)) catch e {
    message: LogLine = match e {
      io.Error(problem) => "{problem}"
      document.NoSections(_) => "the text has no numbered headings, such as ## 4.2 Sick leave"
      markdown.UnclosedBlock(block) =>
        "the code block or comment at line {block.line} is never closed"
    }

    fail Failure { message }
  }
}

fn run(options: Options) -> ui.Ending {
  var app = App.new(options.file.setting(), Editor.new(load(options.file.path())))
  run_on_screen(edit app) catch e { fail Failure { message: "can't use the terminal: {e}" } }
}

fn main() -> u8 {
  options = cli.read<Options>("shuffler") catch e { return cli.report(e) }
  ending = run(options) catch failure { return io.report(1, "shuffler: {failure.message}") }
  match ending {
    :quit => 0
    :interrupted => 130  // as a shell reports Ctrl-C
  }
}
