// The state of the interface, and what each command does to it. It knows nothing of the screen.
import ./editor { Editor }
import ./outline { Step }

pub type App {
  pub readonly file_name: Text,
  pub editor: Editor,
  // What the last command has to say.
  pub notice: Text = "",
}

pub fn App.new(file_name: Str, take editor: Editor) -> App { App { file_name, editor } }

table refusal(step: Step) -> Str {
  :up      => "There's no earlier place for it at this level."
  :down    => "There's no later place for it at this level."
  :promote => "It's at the top level already."
  :demote  => "There's no section before it at this level for it to go inside."
}

pub fn App.step(edit self, step: Step) {
  before = @selected_number()
  @notice = if @editor.step(step) { "{before} is now {@selected_number()}." } else { refusal(step) }
}

pub fn App.undo(edit self) {
  @notice = if @editor.undo() { "Undone." } else { "There's nothing to undo." }
}

pub fn App.redo(edit self) {
  @notice = if @editor.redo() { "Redone." } else { "There's nothing to redo." }
}

pub fn App.selected_number(self) -> Text {
  @editor.numbering.number(@editor.selected_id()) else panic("the selection is in the outline")
}
