import file_details
import system { FakeDisk }

with Fs, Disk, FileInfo, FileControl = FakeDisk.new()

fn files() -> Files {
  Files { original: "in.md", text: "out.md", table: "table.tsv" }
}

test "the original isn't replaced, even through a link" {
  io.save("in.md", "original")
  file_details.make_symlink("in.md", if each(true, false) { "out.md" } else { "table.tsv" })
  expect files().save("text", "table") fails Clash.overwrites_original
  expect io.read_text("in.md") == "original"
}

test "the table can't replace the text" {
  expect Files { ..files(), table: "./out.md" }.save("text", "table") fails Clash.same_output
}

test "a power cut never leaves a table beside the wrong text" {
  files().save("old text", "old table")
  Disk.power_loss_after = each(0..20)
  files().save("new text", "new table") catch _ {}
  Disk.restart(each(0..10))
  expect (io.read_text("out.md"), io.read_text("table.tsv")) is ("old text", "old table")
    | ("new text", "new table")
    | ("old text" | "new text", "The last save didn't finish.\n")
}
