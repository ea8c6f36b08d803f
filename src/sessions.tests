// Runs generated sessions through both the editor and the model, and compares them after each
// action.
import ./advice
import ./editor { Editor }
import ./handbooks { Handbook, file_name }
import ./harness { open, saved_table, saved_text }
import ./model { Action, History, Key, Tree }
import ./questions { Reply }

fn select(edit editor: Editor, choice: u8) { editor.select(choice % editor.outline.entries.size) }

// Returns false if the editor refuses.
fn perform(edit editor: Editor, action: Action) -> Bool {
  match action {
    :step(choice, step) => {
      select(edit editor, choice)
      editor.step(step)
    }
    :move_far(choice, target, side) => {
      select(edit editor, choice)
      editor.put_beside(target % editor.outline.entries.size, side)
    }
    :delete(choice) => {
      select(edit editor, choice)
      if not editor.propose_deletion() { return false }
      editor.confirm_deletion()
      true
    }
    :replace(choice, successor) => {
      select(edit editor, choice)
      editor.propose_deletion()
        and editor.confirm_deletion_for(successor % editor.outline.entries.size)
    }
    :answer(choice, key) => answer(edit editor, choice, key)
    :retitle(choice, title) => {
      select(edit editor, choice)
      editor.retitle("T{title % 12}")
    }
    :undo => editor.undo()
    :redo => editor.redo()
  }
}

fn answer(edit editor: Editor, choice: u8, key: Key) -> Bool {
  answerable = editor.warnings.value
    .filter(warning => warning.problem is :left_alone(_) | :dangling | :target_deleted(_))
    .sorted_by(warning => (warning.spot.line, warning.spot.offset))
  if answerable.is_empty() { return false }
  reply: Reply = match key {
    :y => :confirm
    :t(target) => :point_at(editor.outline.entries[target % editor.outline.entries.size].id)
    :n => :dismiss
  }

  editor.answer(
    editor.warnings.value.find(answerable[choice % answerable.size]) else panic("it's listed"),
    reply,
  )
}

type Choices = List<u8> where it.size <= 12
type Actions = List<Action> where it.size <= 16

test "each action takes a section where the model does" (choices: Choices, actions: Actions) {
  start = Tree.nested(choices)
  text = start.order().map(id => "# {start.number(id, 1) else ""} T{id}\n").join("")
  var editor = open(text), history = History.new(start)
  for action in actions {
    before = history.tree()
    expect perform(edit editor, action) == history.apply(action)

    tree = history.tree()
    expect editor.outline.entries.map(entry => Int(entry.id)) == tree.order()
    for id in start.order() { expect editor.numbering.number(id) == tree.number(id, 1) }
    if action is :step(choice, _) | :move_far(choice, _, _) | :retitle(choice, _) {
      expect editor.selected_id() == before.pick(choice)
    }
  }
}

fn expect_saved_as(editor: Editor, handbook: Handbook, tree: Tree) {
  expect saved_text(editor) == handbook.text(tree)
  expect saved_table(editor) == handbook.table(tree)
}

test "after each action, the text and the table are the model's" (
  handbook: Handbook,
  actions: Actions,
) {
  if handbook.reads_as_title(handbook.original()) { return }
  var history = History.new(handbook.original())
  var editor = open(handbook.text(history.tree()), file_name)
  expect_saved_as(editor, handbook, history.tree())
  for action in actions {
    expect perform(edit editor, action)
      == history.apply(action, advice.open_numbers(handbook, history.tree()))
    expect_saved_as(editor, handbook, history.tree())
  }

  // The new file opens as the same outline, and saving it again changes nothing.
  if handbook.reads_as_title(history.tree()) { return }
  reopened = open(saved_text(editor), file_name)
  expect reopened.outline.entries.map(entry => entry.depth)
    == editor.outline.entries.map(entry => entry.depth)
  expect saved_text(reopened) == saved_text(editor)
}

fn expect_told(edit editor: Editor, handbook: Handbook, tree: Tree) {
  expect editor.warnings.value.map(warning => "{(warning.spot.line, warning.problem)}").sorted()
    == advice.warnings_for(handbook, tree).map(warning => "{warning}").sorted()
  expect editor.warnings.value.map(warning => Int(warning.problem.severity())).is_sorted()

  for position, id in tree.order() {
    editor.select(position)
    if not editor.propose_deletion() { continue }
    expect editor.referrers?.value.map(finding => finding.spot.line)
      == advice.referrers_of(handbook, tree, id)
  }
}

test "after each action, the warnings and the list for any deletion are the model's" (
  handbook: Handbook,
  actions: Actions,
) {
  if handbook.reads_as_title(handbook.original()) { return }
  var history = History.new(handbook.original())
  var editor = open(handbook.text(history.tree()), file_name)
  expect_told(edit editor, handbook, history.tree())
  for action in actions {
    expect perform(edit editor, action)
      == history.apply(action, advice.open_numbers(handbook, history.tree()))
    expect_told(edit editor, handbook, history.tree())
  }
}
