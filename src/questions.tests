import ./editor { Editor }
import ./rewrite

fn swapped(body: Str) -> Editor {
  var editor = Editor.new(Document.read("# 1 Pay\n## 1.1 Rates\n# 2 Leave\n{body}\n"))
  expect editor.step(:down)
  editor
}

fn body_of(editor: Editor) -> Text {
  rewrite.new_text(editor.document.value, editor.outline.value).utf8_lossy().lines()[1]
}

test "a reply settles just the number that its warning is about, and is one step" {
  (reply, number) = each((Reply.confirm, "2.1"), (:point_at(2), "1"), (:dismiss, "1.1"))
  var editor = swapped("As in 1.1, it weighs 1.1 kg.")
  expect editor.answer(0, reply) and body_of(editor) == "As in {number}, it weighs 1.1 kg."
  expect editor.warnings.value.size == 1
  expect editor.undo() and body_of(editor) == "As in 1.1, it weighs 1.1 kg."
  expect editor.warnings.value.size == 2
  expect editor.redo() and body_of(editor) == "As in {number}, it weighs 1.1 kg."
}

test "a reply that doesn't apply changes nothing" {
  (body, reply) = each(
    ("See section 9.", Reply.confirm),
    ("See sections 1 to 2.", each(Reply.confirm, Reply.point_at(0), Reply.dismiss)),
    ("[x](#nowhere)", each(Reply.confirm, Reply.point_at(0), Reply.dismiss)),
  )
  var editor = swapped(body)
  before = editor.choices
  expect not editor.answer(0, reply) and editor.choices == before
  expect editor.undo() and not editor.undo()
}
