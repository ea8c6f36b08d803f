import file_details
import system { FakeDisk }

with Fs, Disk, FileInfo, FileControl = FakeDisk.new()

fn files() -> Files {
  Files { original: "in.md", text: "out.md", table: "table.tsv" }
}

fn save(to: Files, text: Str, table: Str) {
  var written = Written.new()
  to.save(text, table, edit written)
}

test "the original isn't replaced, even through a link" {
  io.save("in.md", "original")
  file_details.make_symlink("in.md", if each(true, false) { "out.md" } else { "table.tsv" })
  expect save(files(), "text", "table") fails Clash.overwrites_original
  expect io.read_text("in.md") == "original"
}

test "the table can't replace the text" {
  expect save(Files { ..files(), table: "./out.md" }, "text", "table") fails Clash.same_output
}

test "a power cut never leaves a table beside the wrong text" {
  save(files(), "old text", "old table")
  Disk.power_loss_after = each(0..20)
  save(files(), "new text", "new table") catch _ {}
  Disk.restart(each(0..10))
  expect (io.read_text("out.md"), io.read_text("table.tsv")) is ("old text", "old table")
    | ("new text", "new table")
    | ("old text" | "new text", "The last save didn't finish.\n")
}

test "an output that's no longer a file that can be read counts as changed" {
  var written = Written.new()
  files().save("text", "table", edit written)
  expect files().obstacle(written) is none
  if each(true, false) {
    file_details.set_metadata(io.open_to_write("out.md"), mode: 0o200)
  } else {
    io.remove("out.md")
    file_details.make_symlink("elsewhere.md", "out.md")
  }

  expect files().obstacle(written) == :changed_since_save
}
