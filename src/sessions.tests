// Runs generated sessions through both the editor and the model, and compares them after each
// action.
import ./document { Document }
import ./editor { Editor }
import ./model { Action, History, Tree }

fn select(edit editor: Editor, choice: u8) { editor.select(choice % editor.outline.entries.size) }

// Returns false if the editor refuses.
fn perform(edit editor: Editor, action: Action) -> Bool {
  match action {
    :step(choice, step) => {
      select(edit editor, choice)
      editor.step(step)
    }
    :move_far(choice, target, side) => {
      select(edit editor, choice)
      editor.put_beside(target % editor.outline.entries.size, side)
    }
    :delete(choice) => {
      select(edit editor, choice)
      if not editor.propose_deletion() { return false }
      editor.confirm_deletion()
      true
    }
    :undo => editor.undo()
    :redo => editor.redo()
  }
}

// Returns a depth for each choice, with no level skipped.
fn depths_from(choices: [u8]) -> List<Int> {
  var depths: List<Int> = [1]
  for choice in choices { depths.push(min(choice % 4, depths[depths.size - 1]) + 1) }
  depths
}

type Choices = List<u8> where it.size <= 12
type Actions = List<Action> where it.size <= 16

test "each action takes a section where the model does" (choices: Choices, actions: Actions) {
  start = Tree.new(depths_from(choices))
  text = start.order().map(id => "# {start.number(id, 1) else ""} T{id}\n").join("")
  var editor = Editor.new(Document.read(text)), history = History.new(start)
  for action in actions {
    before = history.tree()
    expect perform(edit editor, action) == history.apply(action)

    tree = history.tree()
    expect editor.outline.entries.map(entry => Int(entry.id)) == tree.order()
    for id in start.order() { expect editor.numbering.number(id) == tree.number(id, 1) }
    if action is :step(choice, _) | :move_far(choice, _, _) {
      expect editor.selected_id() == before.pick(choice)
    }
  }
}
