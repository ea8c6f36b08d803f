import ./harness { id_in, open_swapped, pay, saved_body, short_handbook }

test "a reply settles just the number that its warning is about, and is one step" {
  (reply, number) = each(
    (Reply.confirm, "2.1"),
    (:point_at(id_in(short_handbook, "Leave")), "1"),
    (:dismiss, "1.1"),
  )
  var editor = open_swapped("As in 1.1, it weighs 1.1 kg.")
  expect editor.answer(0, reply) and saved_body(editor) == "As in {number}, it weighs 1.1 kg."
  expect editor.warnings.value.size == 1
  expect editor.undo() and saved_body(editor) == "As in 1.1, it weighs 1.1 kg."
  expect editor.warnings.value.size == 2
  expect editor.redo() and saved_body(editor) == "As in {number}, it weighs 1.1 kg."
}

test "a reply that doesn't apply changes nothing" {
  (body, reply) = each(
    ("See section 9.", Reply.confirm),
    ("See sections 1 to 2.", each(Reply.confirm, Reply.point_at(pay), Reply.dismiss)),
    ("[x](#nowhere)", each(Reply.confirm, Reply.point_at(pay), Reply.dismiss)),
  )
  var editor = open_swapped(body)
  before = editor.choices
  expect not editor.answer(0, reply) and editor.choices == before
  expect editor.undo() and not editor.undo()
}
