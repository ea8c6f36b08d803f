// The state of the interface, and what each command does to it. It knows nothing of the screen.
import unicode
import ./editor { Editor, Version }
import ./folding { Folds }
import ./outline { Side, Step }
import ./questions { Reply, Subject }
import ./saving { Obstacle, Written }
import ./titles { Refusal }
import ./warnings { Warning }
import ./wording

pub type Mode =
  | browsing
  // Choosing where the selected section is to go. This is the position of the cursor.
  | placing(Size)
  | editing_title
  // The selected position in the list of warnings.
  | reading_warnings(Size)
  // Choosing a section for the warning at that position in the list.
  | pointing(warning: Size, cursor: Size)
  // The selected position in the list of what refers to the section.
  | confirming_deletion(Size)
  // Choosing what's to be referred to in place of the selected section, once that's deleted.
  | choosing_successor(Size)
  // Asking before changes that aren't saved are lost.
  | confirming_quit
  // Asking before a file is replaced that has something that this session didn't write.
  | confirming_replace(Obstacle)

// A yes is a part of one request, so it can't be used for a later save.
pub type SaveRequest = ask_first | confirmed

pub type App {
  pub readonly file_name: Text,
  pub editor: Editor,
  pub folds: Folds = Folds.new(),
  pub mode: Mode = :browsing,
  // The selected section's title as far as it's typed, while that's edited.
  pub draft: Text = "",
  // What the last command has to say.
  pub notice: Text = "",
  // The interface sets this, and main does the saving.
  pub save_request: SaveRequest? = none,
  pub written: Written = Written.new(),
  // What was last saved, or else what was opened.
  saved: Version,
  // What was still wrong at the last save. It's printed at the end, as a list of things to mend.
  pub readonly saved_warnings: Frozen<List<Text>>,
}

pub fn App.new(file_name: Str, take editor: Editor) -> App {
  App { file_name, saved: editor.version(), saved_warnings: Frozen.of([]), editor }
}

pub fn App.has_unsaved_changes(self) -> Bool { @editor.version().differs_from(@saved) }

table refusal(step: Step) -> Str {
  :up      => "There's no earlier place for it at this level."
  :down    => "There's no later place for it at this level."
  :promote => "It's at the top level already."
  :demote  => "There's no section before it at this level for it to go inside."
}

pub fn App.step(edit self, step: Step) {
  before = @selected_number()
  @notice = if @editor.step(step) { "{before} is now {@selected_number()}." } else { refusal(step) }
}

pub fn App.put_beside(edit self, target: Size, side: Side) {
  before = @selected_number()
  if @editor.put_beside(target, side) {
    @notice = "{before} is now {@selected_number()}."
    @mode = :browsing
  } else {
    @notice = "Choose a section outside the one that's moving."
  }
}

// The position of the highlighted section.
pub fn App.cursor(self) -> Size {
  if @mode is :placing(target) | :pointing(_, target) | :choosing_successor(target) {
    target
  } else {
    @editor.selected
  }
}

pub fn App.move_cursor(edit self, position: Size) {
  match @mode {
    :placing(_) => @mode = :placing(position)
    :pointing(warning, _) => @mode = :pointing(warning, position)
    :choosing_successor(_) => @mode = :choosing_successor(position)
    // A click mustn't give the title to another section.
    :editing_title => {}
    else => @editor.select(position)
  }
}

pub fn App.edit_title(edit self) {
  @draft = @editor.selected_heading().title()
  @mode = :editing_title
}

pub fn App.type_in_title(edit self, text: Str) {
  @draft.add(text.replace("\r\n", " ").replace("\r", " ").replace("\n", " "))
}

pub fn App.erase_in_title(edit self) {
  @draft.truncate(unicode.grapheme_start(@draft, max(@draft.size - 1, 0)))
}

fn why_not(refused: Refusal) -> Text {
  match refused {
    :empty => "A title can't be empty."
    :unprintable => "A title can't have a control character in it."
    :second_encoding => "FILE isn't UTF-8, so a title can add only ASCII characters."
    :new_link => "A title can't add a link to a heading, or a link's name with a reference in it."
    :lost_link(address) =>
      "With that title, the link to {address} might not lead where it does now."
  }
}

pub fn App.enter_title(edit self) {
  is_new = @editor.retitle(@draft) catch refused {
    @notice = why_not(refused)
    return
  }

  @mode = :browsing
  if is_new {
    @notice = "It's now {@selected_name()}. Press u to take that back."
  }
}

pub fn App.propose_deletion(edit self) {
  if @editor.propose_deletion() {
    @mode = :confirming_deletion(0)
  } else {
    @notice = "The document has to keep at least one section."
  }
}

pub fn App.confirm_deletion(edit self) {
  @notice = "Deleted {@selected_name()}. Press u to bring it back."
  @editor.confirm_deletion()
}

pub fn App.confirm_deletion_for(edit self, successor: Size) {
  name = @selected_name()
  if @editor.confirm_deletion_for(successor) {
    @notice = "Deleted {name}, with a successor. Press u to bring it back."
    @mode = :browsing
  } else {
    @notice = "Choose a section outside the one that's going."
  }
}

pub fn App.undo(edit self) {
  before = @editor.warnings
  @notice = if @editor.undo() { "Undone." } else { "There's nothing to undo." }
  @select_new_warning(before.value)
}

pub fn App.redo(edit self) {
  before = @editor.warnings
  @notice = if @editor.redo() { "Redone." } else { "There's nothing to redo." }
  @select_new_warning(before.value)
}

fn App.select_new_warning(edit self, before: [Warning]) {
  :reading_warnings(index) = @mode else return
  known = Set.of(before)
  @select_warning(@editor.warnings.value.find_where(warning => not known.has(warning)) else index)
}

// Selects the last if the list no longer reaches that far.
fn App.select_warning(edit self, index: Size) {
  @mode = :reading_warnings(min(index, max(@editor.warnings.value.size - 1, 0)))
}

pub fn App.selected_name(self) -> Text { "{@selected_number()} {@editor.selected_section().title}" }

fn App.selected_number(self) -> Text {
  @editor.numbering.number(@editor.selected_id()) else panic("the selection is in the outline")
}

pub fn App.mark_saved(edit self) {
  @saved = @editor.version()
  @saved_warnings = Frozen.of(@editor.warnings.value.map(warning => {
    "{wording.warning(@editor, warning)}\n    {wording.quote(@editor.document.value, warning.spot)}"
  }))
}

pub fn App.read_warnings(edit self) {
  if @editor.warnings.value.is_empty() {
    @notice = "There are no warnings."
  } else {
    @mode = :reading_warnings(0)
  }
}

// Goes back to the outline, at the section that a warning is about.
pub fn App.visit_warning(edit self, index: Size) {
  @mode = :browsing
  if @editor.warnings.value[index].spot.home is :section(id) {
    @editor.select(@editor.numbering.position(id) else panic("a deleted section has no warnings"))
  }
}

// Says why a reply was refused. Pointing is refused only where every reply is.
table objection(subject: Subject?, reply: Reply) -> Str {
  none | _        => "This warning takes no answer. Mend it with a move, or in the saved text."
  _    | :confirm => "y is only for a doubtful number. Press t to point this at a section."
  _    | _        => "n isn't for a link, which has to lead somewhere. Press t to point it at a section."
}

fn App.subject(self, index: Size) -> Subject? {
  questions.about(@editor.document.value, @editor.warnings.value[index])?.subject
}

pub fn App.answer(edit self, index: Size, reply: Reply) {
  later = Set.of(@editor.warnings.value[index + 1..])
  if not @editor.answer(index, reply) {
    @notice = objection(@subject(index), reply)
    return
  }

  @notice = "Answered. Press u to take that back."
  now = @editor.warnings.value
  @select_warning(now.find_where(warning => later.has(warning)) else now.size)
}

pub fn App.start_pointing(edit self, index: Size) {
  if @subject(index) is none {
    @notice = objection(none, :point_at(@editor.selected_id()))
  } else {
    @mode = :pointing(index, @editor.selected)
  }
}
