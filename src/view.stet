// What the screen shows, and what each key does.
import extra/term_ui as ui
import extra/tui { Key, Run, Style }
import ./app { App }
import ./outline { Step }

const muted = Style { dim: true }

// A step has a letter as well as Shift and an arrow, which some terminals keep for themselves.
table step_keys(step: Step) -> (Char, Key) {
  :up      => ('K', :up)
  :down    => ('J', :down)
  :promote => ('H', :left)
  :demote  => ('L', :right)
}

const outline_help = [
  ("↑↓", "select"),
  ("K J", "move"),
  ("H", "promote"),
  ("L", "demote"),
  ("u r", "undo, redo"),
  ("s", "save"),
  ("q", "quit"),
]

// This runs several times for each key, so it changes the state only inside a handler.
pub fn show(edit app: App) {
  ui.intercept_keys(_ => {
    app.notice.clear()
    false
  })

  // A second Ctrl-C isn't taken here, so it interrupts the program.
  if app.mode is not :confirming_quit
      and app.has_unsaved_changes()
      and ui.is_pressed(:char('c'), mods: :ctrl) {
    app.mode = :confirming_quit
  }

  outline_panel(edit app)
  match app.mode {
    :browsing => {
      outline_keys(edit app)
      footer(app.notice, outline_help)
    }
    :confirming_quit => if is_confirmed(edit app, "Your changes aren't saved. Quit anyway?") {
      ui.quit()
    }
    :confirming_replace => if is_confirmed(edit app, "OUT or TABLE exists already. Replace it?") {
      (app.may_replace, app.wants_save) = (true, true)
    }
  }
}

// Asks a question, and goes back to the outline once it has been answered.
fn is_confirmed(edit app: App, question: Str) -> Bool {
  footer(question, [("y", "yes"), ("n", "no")])
  is_yes = ui.is_pressed(:char('y'))
  if is_yes or ui.is_pressed(:char('n')) or ui.is_pressed(:escape) { app.mode = :browsing }
  is_yes
}

fn outline_panel(edit app: App) {
  title = "{app.file_name}{if app.has_unsaved_changes() { " (not saved)" } else { "" }}"
  ui.panel(title, height: :fill, padding: (1, 0), () => {
    count = app.editor.outline.entries.size
    row = ui.list("outline", count, app.editor.selected, position => heading_row(app, position))
    app.editor.select(row)
    if ui.is_pressed(:char('k')) and row > 0 { app.editor.select(row - 1) }
    if ui.is_pressed(:char('j')) and row + 1 < count { app.editor.select(row + 1) }
  })
}

fn heading_row(app: App, position: Size) {
  entry = app.editor.outline.entries[position]
  section = app.editor.document.sections[entry.id]
  number = app.editor.numbering.number(entry.id) else panic("every row has a number")
  ui.row(gap: 1, () => {
    ui.label(
      "{"  ".repeat(entry.depth - 1)}{number} {section.title}",
      style: Style { bold: entry.depth == 1 },
      width: :fill,
    )
    if number != section.old_number {
      ui.label("was {section.old_number}", style: Style { color: :cyan })
    }
  })
}

fn outline_keys(edit app: App) {
  for step in Step.all {
    (letter, arrow) = step_keys(step)
    if ui.is_pressed(:char(letter)) or ui.is_pressed(arrow, mods: :shift) { app.step(step) }
  }

  if ui.is_pressed(:char('u')) { app.undo() }
  if ui.is_pressed(:char('r')) { app.redo() }
  if ui.is_pressed(:char('s')) { app.wants_save = true }
  if ui.is_pressed(:char('q')) {
    if app.has_unsaved_changes() { app.mode = :confirming_quit } else { ui.quit() }
  }
}

fn footer(message: Str, keys: [(Str, Str)]) {
  ui.text(message, style: Style { bold: true })

  // Spaces that don't break keep each key on the same line as its meaning.
  var runs = List<Run>()
  for (key, meaning) in keys {
    runs.push(Run { text: key.replace(" ", "\u{a0}"), style: Style { bold: true } })
    runs.push(Run { text: " {meaning}".replace(" ", "\u{a0}") + "  ", style: muted })
  }

  ui.styled_text(runs)
}
