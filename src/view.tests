// A Session runs the view with no terminal.
import ./document { Document }
import ./editor { Editor }

const down = "\x1b[B"

const handbook = """
  # 1 Pay
  A **shift** is eight hours. See section 2.1.
  # 2 Leave
  ## 2.1 Sickness
  If you miss a shift, see section 1.
  ## 2.2 Holidays
  # 3 Conduct
  """

fn render(edit session: ui.Session, edit app: App) -> tui.Frame {
  session.render((edit provider) => with ui.View = edit provider { show(edit app) })
}

fn open(text: Str) -> App { App.new("handbook.md", Editor.new(Document.read(text))) }

fn frame_after(keys: Str, text: Str = handbook) -> tui.Frame {
  var app = open(text), session = ui.Session.new((100, 24))
  session.send_keys(keys, uses_alt: false)
  render(edit session, edit app)
}

// Returns the words on the screen, with no borders and single spaces.
fn screen_after(keys: Str, text: Str = handbook) -> Text {
  frame_after(keys, text).text().replace("│", " ").replace("\u{a0}", " ").words().list().join(" ")
}

test "the screen shows the headings and none of the text" {
  expect screen_after("").contains("1 Pay 2 Leave 2.1 Sickness 2.2 Holidays 3 Conduct")
  expect not screen_after("").contains("eight hours")
}

test "letters and arrows select" {
  expect ui.highlighted_text(frame_after(each("jjjk", "kj{down}"))).contains("2.1 Sickness")
}

test "a moved section shows its old number" {
  screen = screen_after(each("jjjjK", "jjjj\x1b[1;2A"))
  expect screen.contains("1 Pay 2 Conduct was 3 3 Leave was 2 3.1 Sickness was 2.1")
  expect screen.contains("3 is now 2.")
}

test "sections are promoted and demoted" {
  expect screen_after("jjH").contains("2 Leave 2.1 Holidays was 2.2 3 Sickness was 2.1")
  expect screen_after("jL").contains("1 Pay 1.1 Leave was 2 1.1.1 Sickness was 2.1")
}

test "a refusal is explained until the next key" {
  expect screen_after("H").contains("top level already")
  expect not screen_after("Hj").contains("top level already")
}

test "u undoes and r redoes" {
  expect not screen_after("Ju").contains("was") and screen_after("Jur").contains("2 Pay was 1")
}

test "a warning appears with the move that causes it" {
  expect screen_after("").contains("0 warnings")
  expect screen_after("J").contains(`§1.1: "shift" is now used ahead of its definition in §2`)
}

test "w quotes each warning, and Enter goes to its section" {
  expect screen_after("w").contains("There are no warnings.")
  expect screen_after("Jw").contains("line 5: If you miss a shift, see section 1.")
  expect ui.highlighted_text(frame_after("Jw\r")).contains("1.1 Sickness")
  expect ui.highlighted_text(frame_after("Jw\x1b")).contains("2 Pay")
}
