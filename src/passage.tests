test "only the slots are replaced" {
  passage = Passage {
    bytes: copy "# 1 Pay\r\n".bytes,
    first_line: 1,
    slots: [
      Slot { span: Span { start: 0, end: 1 }, line: 1, role: :marks },
      Slot { span: Span { start: 2, end: 3 }, line: 1, role: :heading_number(0) },
    ],
  }

  expect passage.filled([copy "##".bytes, copy "4.2".bytes]) == "## 4.2 Pay\r\n".bytes
}
