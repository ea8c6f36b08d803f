// What the screen shows, and what each key does.
import extra/term_ui as ui
import extra/tui { Key, Run, Style }
import ./app { App }
import ./document { Spot }
import ./editor { Editor }
import ./folding { Marker, Row }
import ./outline { Side, Step }
import ./saving { Obstacle }
import ./warnings { Severity, Warning }
import ./wording

const muted = Style { dim: true }
const marked = Style { bold: true, underline: true }
const quote_note = "Quotes are from the original file, so they have the old numbers."

// How many warnings are shown below the outline.
const warning_rows = 3

table severity_style(severity: Severity) -> Style {
  :caused    => Style { color: :red }
  :possible  => Style { color: :yellow }
  :inherited => Style {}
}

table marker_sign(marker: Marker) -> Str {
  :leaf   => " "
  :open   => "▾"
  :closed => "▸"
}

table replace_question(obstacle: Obstacle) -> Str {
  :exists_already     => "OUT or TABLE exists already. Replace it?"
  :changed_since_save => "OUT or TABLE has changed since you saved it. Replace it?"
}

// A step has a letter as well as Shift and an arrow, which some terminals keep for themselves.
table step_keys(step: Step) -> (Char, Key) {
  :up      => ('K', :up)
  :down    => ('J', :down)
  :promote => ('H', :left)
  :demote  => ('L', :right)
}

const outline_help = [
  ("↑↓", "select"),
  ("←→ z", "fold"),
  ("K J", "move"),
  ("H", "promote"),
  ("L", "demote"),
  ("m", "move far"),
  ("e", "edit title"),
  ("d", "delete"),
  ("w", "warnings"),
  ("u r", "undo, redo"),
  ("s", "save"),
  ("q", "quit"),
]

const warnings_help = [
  ("↑↓", "select"),
  ("y", "it means that section"),
  ("t", "point it at a section"),
  ("n", "it isn't my section's number"),
  ("Enter", "go to its section"),
  ("u r", "undo, redo"),
  ("Esc", "back"),
]

// This runs several times for each key, so it changes the state only inside a handler.
pub fn show(edit app: App) {
  ui.intercept_keys(_ => {
    app.notice.clear()
    false
  })

  // A second Ctrl-C isn't taken here, so it interrupts the program.
  if app.mode is not :confirming_quit
      and app.has_unsaved_changes()
      and ui.is_pressed(:char('c'), mods: :ctrl) {
    app.mode = :confirming_quit
  }

  match app.mode {
    :browsing => {
      overview(edit app)
      outline_keys(edit app)
      footer(app.notice, outline_help)
    }
    :placing(_) => {
      overview(edit app)
      placing_keys(edit app)
    }
    :editing_title => {
      overview(edit app)
      title_line(edit app)
    }
    :reading_warnings(selected) => warnings_page(edit app, selected)
    :pointing(warning, _) => {
      overview(edit app)
      pointing_keys(edit app, warning)
    }
    :confirming_deletion(selected) => deletion_page(edit app, selected)
    :choosing_successor(_) => {
      overview(edit app)
      successor_keys(edit app)
    }
    :confirming_quit => {
      overview(edit app)
      if is_confirmed(edit app, "Your changes aren't saved. Quit anyway?") { ui.quit() }
    }
    :confirming_replace(obstacle) => {
      overview(edit app)
      if is_confirmed(edit app, replace_question(obstacle)) { app.save_request = :confirmed }
    }
  }
}

// Asks a question, and goes back to the outline once it has been answered.
fn is_confirmed(edit app: App, question: Str, other_keys: [(Str, Str)] = []) -> Bool {
  footer(question, [("y", "yes"), ("n", "no")] + other_keys)
  is_yes = ui.is_pressed(:char('y'))
  if is_yes or ui.is_pressed(:char('n')) or ui.is_pressed(:escape) { app.mode = :browsing }
  is_yes
}

fn overview(edit app: App) {
  title = "{app.file_name}{if app.has_unsaved_changes() { " (not saved)" } else { "" }}"
  ui.panel(title, height: :fill, padding: (1, 0), () => {
    rows = app.folds.rows(app.editor.outline.value, app.cursor())
    at_cursor = rows.partition_point(row => row.position < app.cursor())
    chosen =
      rows[selection_list("outline", rows.size, at_cursor, index => heading_row(app, rows[index]))]
    app.move_cursor(chosen.position)
    folding_keys(edit app, chosen)
  })

  warnings_panel(app.editor)
}

// A list in which j and k work as well as the arrows.
inline fn selection_list(name: Str, count: Size, selected: Size, item: fn(Size)) -> Size {
  row = ui.list(name, count, selected, item)
  if ui.is_pressed(:char('k')) and row > 0 { return row - 1 }
  if ui.is_pressed(:char('j')) and row + 1 < count { return row + 1 }
  row
}

fn folding_keys(edit app: App, row: Row) {
  outline = app.editor.outline
  entry = outline.entries[row.position]
  if ui.is_pressed(:right) or ui.is_pressed(:char('l')) { app.folds.unfold(entry.id) }
  if ui.is_pressed(:left) or ui.is_pressed(:char('h')) {
    if row.marker is :open {
      app.folds.fold(entry.id)
    } else if outline.entries[..row.position].find_last_where(above => above.depth < entry.depth)
        is some(parent) {
      app.move_cursor(parent)
    }
  }

  if ui.is_pressed(:char('z')) { app.folds.toggle_all(outline.value) }
}

fn heading_row(app: App, row: Row) {
  entry = app.editor.outline.entries[row.position]
  section = app.editor.document.sections[entry.id]
  number = app.editor.numbering.number(entry.id) else panic("every row has a number")
  ui.row(gap: 1, () => {
    ui.label(
      "{"  ".repeat(entry.depth - 1)}{marker_sign(row.marker)} {number} {section.title}",
      style: Style { bold: entry.depth == 1 },
      width: :fill,
    )
    if app.mode is :placing(_) and row.position == app.editor.selected {
      ui.label("moving", style: Style { color: :magenta, bold: true })
    }

    if app.mode is :choosing_successor(_) and row.position == app.editor.selected {
      ui.label("going", style: Style { color: :magenta, bold: true })
    }

    if number != section.old_number {
      ui.label("was {section.old_number}", style: Style { color: :cyan })
    }
  })
}

fn outline_keys(edit app: App) {
  for step in Step.all {
    (letter, arrow) = step_keys(step)
    if ui.is_pressed(:char(letter)) or ui.is_pressed(arrow, mods: :shift) { app.step(step) }
  }

  if ui.is_pressed(:char('m')) { app.mode = :placing(app.editor.selected) }
  if ui.is_pressed(:char('e')) { app.edit_title() }
  if ui.is_pressed(:char('d')) { app.propose_deletion() }
  if ui.is_pressed(:char('w')) { app.read_warnings() }
  if ui.is_pressed(:char('s')) { app.save_request = :ask_first }
  undo_keys(edit app)
  quit_key(edit app)
}

fn undo_keys(edit app: App) {
  if ui.is_pressed(:char('u')) { app.undo() }
  if ui.is_pressed(:char('r')) { app.redo() }
}

fn quit_key(edit app: App) {
  if ui.is_pressed(:char('q')) {
    if app.has_unsaved_changes() { app.mode = :confirming_quit } else { ui.quit() }
  }
}

fn placing_keys(edit app: App) {
  footer(notice_or(app, "Where should {app.selected_name()} go?"), [
    ("↑↓", "choose a section"),
    ("b", "before it"),
    ("a", "after it"),
    ("i", "inside it"),
    ("Esc", "cancel"),
  ])
  for (letter, side) in [('b', Side.before), ('a', Side.after), ('i', Side.inside)] {
    if ui.is_pressed(:char(letter)) { app.put_beside(app.cursor(), side) }
  }

  if is_leaving() { app.mode = :browsing }
}

// The input only shows the title, since its own keys would move the cursor from the end.
fn title_line(edit app: App) {
  ui.intercept_keys(event => title_key(edit app, event))
  var draft = copy app.draft
  ui.panel("Title", padding: (1, 0), () => { _ = ui.text_input("title", edit draft) })
  ui.autofocus("title")
  footer(app.notice, [("Enter", "take it"), ("Ctrl-U", "clear"), ("Esc", "cancel")])
}

// Returns false for the keys that still quit, redraw and suspend.
fn title_key(edit app: App, event: tui.Event) -> Bool {
  match event {
    :key(:char('c' | 'l' | 'z'), :ctrl) => return false
    :key(:char(char), :plain) => app.type_in_title("{char}")
    :paste(text) => app.type_in_title(text)
    :key(:backspace, _) | :key(:char('h'), :ctrl) => app.erase_in_title()
    :key(:char('u'), :ctrl) => app.draft.clear()
    :key(:enter, _) => app.enter_title()
    :key(:escape, _) => app.mode = :browsing
    else => {}
  }

  true
}

fn pointing_keys(edit app: App, warning: Size) {
  quote_with_mark(app.editor, app.editor.warnings.value[warning].spot)
  footer("Which section does it mean?", [
    ("↑↓", "choose a section"),
    ("Enter", "point at it"),
    ("Esc", "cancel"),
  ])
  if ui.is_pressed(:enter) {
    app.answer(warning, :point_at(app.editor.outline.entries[app.cursor()].id))
  }

  if is_leaving() { app.mode = :reading_warnings(warning) }
}

fn warnings_panel(editor: Editor) {
  all = editor.warnings.value
  ui.panel(
    all.size.with_noun("warning", "warnings"),
    height: :fixed(warning_rows + 2),
    padding: (1, 0),
    () => {
      for warning in all.first_items(warning_rows) {
        ui.label(
          wording.warning(editor, warning),
          style: severity_style(warning.problem.severity()),
        )
      }
    },
  )
}

fn warnings_page(edit app: App, selected: Size) {
  count = app.editor.warnings.value.size
  ui.panel(count.with_noun("warning", "warnings"), height: :fill, padding: (1, 0), () => {
    row = selection_list(
      "warnings",
      count,
      selected,
      index => warning_item(app.editor, app.editor.warnings.value[index]),
    )
    app.mode = :reading_warnings(row)
    if count > 0 { warning_keys(edit app, row) }
  })

  undo_keys(edit app)
  if count == 0 {
    footer("There are no warnings.", [("u r", "undo, redo"), ("Esc", "back"), ("q", "quit")])
    quit_key(edit app)
  } else {
    footer(notice_or(app, quote_note), warnings_help)
    if ui.is_pressed(:char('q')) { app.mode = :browsing }
  }

  if ui.is_pressed(:escape) or ui.is_pressed(:char('w')) { app.mode = :browsing }
}

fn warning_keys(edit app: App, row: Size) {
  if ui.is_pressed(:enter) { app.visit_warning(row) }
  if ui.is_pressed(:char('y')) { app.answer(row, :confirm) }
  if ui.is_pressed(:char('t')) { app.start_pointing(row) }
  if ui.is_pressed(:char('n')) { app.answer(row, :dismiss) }
}

fn warning_item(editor: Editor, warning: Warning) {
  ui.text(wording.warning(editor, warning), style: severity_style(warning.problem.severity()))
  quote_with_mark(editor, warning.spot)
}

fn quote_with_mark(editor: Editor, spot: Spot) {
  quote = wording.quote_parts(editor.document.value, spot)
  runs: List<Run> = [
    Run { text: "    {quote.before}", style: muted },
    Run { text: if quote.number.is_empty() { "" } else { "»{quote.number}«" }, style: marked },
    Run { text: quote.after, style: muted },
  ]

  ui.styled_text(runs, wraps: false)
}

fn deletion_page(edit app: App, selected: Size) {
  referrers = app.editor.referrers else panic("this page is only for a proposed deletion")
  count = referrers.value.size
  title = if count == 0 {
    "Nothing refers to it"
  } else {
    "{count.with_noun("place refers", "places refer")} to it"
  }

  ui.panel(title, height: :fill, padding: (1, 0), () => {
    row = selection_list("referrers", count, selected, index => {
      finding = referrers.value[index]
      ui.text(wording.referrer(app.editor, finding))
      quote_row(app.editor, finding.spot)
    })

    app.mode = :confirming_deletion(row)
  })

  if count > 0 { ui.text(quote_note, style: muted) }
  ui.text(wording.branch_contents(app.editor))
  if is_confirmed(edit app, "Delete {app.selected_name()}?", [("t", "choose a successor")]) {
    app.confirm_deletion()
  }

  if ui.is_pressed(:char('t')) { app.mode = :choosing_successor(app.editor.selected) }
  if app.mode is :browsing { app.editor.cancel_deletion() }
}

fn successor_keys(edit app: App) {
  footer(notice_or(app, "Which section takes over the references to {app.selected_name()}?"), [
    ("↑↓", "choose a section"),
    ("Enter", "delete, and point them at it"),
    ("Esc", "cancel"),
  ])
  if ui.is_pressed(:enter) { app.confirm_deletion_for(app.cursor()) }
  if is_leaving() { app.mode = :browsing }
  if app.mode is :browsing { app.editor.cancel_deletion() }
}

fn quote_row(editor: Editor, spot: Spot) {
  ui.label("    {wording.quote(editor.document.value, spot)}", style: muted)
}

fn notice_or(app: App, message: Str) -> Text {
  if app.notice.is_empty() { message } else { app.notice }
}

fn is_leaving() -> Bool { ui.is_pressed(:escape) or ui.is_pressed(:char('q')) }

fn footer(message: Str, keys: [(Str, Str)]) {
  ui.text(message, style: Style { bold: true })

  // Spaces that don't break keep each key on the same line as its meaning.
  var runs = List<Run>()
  for (key, meaning) in keys {
    runs.push(Run { text: key.replace(" ", "\u{a0}"), style: Style { bold: true } })
    runs.push(Run { text: " {meaning}".replace(" ", "\u{a0}") + "  ", style: muted })
  }

  ui.styled_text(runs)
}
