// Writes the new document and its table of numbers, and never the original.
import io

pub data Files { original: Path, text: Path, table: Path }

pub table Clash       | message: LogLine {
  overwrites_original | "OUT and TABLE have to be other files than FILE"
  same_output         | "OUT and TABLE have to be two files"
}

pub Clash is Shown {
  fn text(self) -> LogLine { @message }
}

// The table holds this while the text is being replaced, so that a crash or a full disk can't leave
// one version's table beside another's text.
const unfinished_table = "The last save didn't finish.\n"

// A clash between two names is only seen once the file exists, so this is asked again in a save.
pub fn Files.check_apart(self) {
  if io.is_same_file(@original, @text) or io.is_same_file(@original, @table) {
    fail Clash.overwrites_original
  }

  if io.is_same_file(@text, @table) { fail Clash.same_output }
}

pub fn Files.has_output(self) -> Bool {
  claim if succeeds and not result {
    io.exists(@text) returned false and io.exists(@table) returned false
  }

  io.exists(@text) or io.exists(@table)
}

pub fn Files.save(self, text: [u8], table: Str) {
  // Nothing is written until it's known not to be the original.
  claim before io.save(path, _) { io.is_same_file(@original, path) returned false }
  claim never uses files except [io.is_same_file, io.save]
  claim if succeeds {
    io.save(@text, text) returned _ and last io.save(@table, table) returned _
  }

  @check_apart()
  io.save(@table, unfinished_table)
  @check_apart()
  io.save(@text, text)
  io.save(@table, table)
}
