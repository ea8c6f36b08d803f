// Writes the new document and its table of numbers, and never the original.
import io

pub data Files { original: Path, text: Path, table: Path }

pub table Clash       | message: LogLine {
  overwrites_original | "OUT and TABLE have to be other files than FILE"
  same_output         | "OUT and TABLE have to be two files"
}

pub Clash is Shown {
  fn text(self) -> LogLine { @message }
}

// The table holds this while the text is being replaced, so that a crash or a full disk can't leave
// one version's table beside another's text.
const unfinished_table = "The last save didn't finish.\n"

// A clash between two names is only seen once the file exists, so this is asked again in a save.
pub fn Files.check_apart(self) {
  if io.is_same_file(@original, @text) or io.is_same_file(@original, @table) {
    fail Clash.overwrites_original
  }

  if io.is_same_file(@text, @table) { fail Clash.same_output }
}

// What the session last wrote to each output, even in a save that then failed.
pub type Written { text: Frozen<List<u8>>? = none, table: Frozen<List<u8>>? = none }

pub fn Written.new() -> Written { Written {} }

// Why an output can't be replaced without asking.
pub type Obstacle = exists_already | changed_since_save

pub fn Files.obstacle(self, written: Written) -> Obstacle? {
  claim if succeeds and result is none {
    obstacle_at(@text, written.text) returned none
      and obstacle_at(@table, written.table) returned none
  }

  obstacle_at(@text, written.text) else obstacle_at(@table, written.table)
}

fn obstacle_at(path: Path, written: Frozen<List<u8>>?) -> Obstacle? {
  // There's none only if there's no file, or it was read and has just the bytes that were written.
  claim if succeeds and result is none {
    io.exists(path) returned false
      or (written is some(bytes) and io.read(path, _) returned bytes.value)
  }

  if not io.exists(path) { return none }
  bytes = written else return :exists_already

  // Reading a device or a pipe could wait for ever.
  if io.stat(path)?.kind != :file { return :changed_since_save }

  // A file that can't be read may hold anything.
  found = io.read(path, max_bytes: bytes.value.size) catch _ { return :changed_since_save }
  if found == bytes.value { none } else { :changed_since_save }
}

pub fn Files.save(self, text: [u8], table: Str, edit written: Written) {
  // Nothing is written until it's known not to be the original.
  claim before io.save(path, _) { io.is_same_file(@original, path) returned false }
  claim never uses files except [io.is_same_file, io.save]
  claim if succeeds {
    io.save(@text, text) returned _ and last io.save(@table, table) returned _
  }

  // Nothing counts as the session's own until it has been written to that file.
  claim written.text == old written.text
    or (written.text is some(bytes) and io.save(@text, bytes.value) returned _)
  claim written.table == old written.table
    or (written.table is some(bytes) and io.save(@table, bytes.value) returned _)

  @check_apart()
  write(@table, unfinished_table, edit written.table)
  @check_apart()
  write(@text, text, edit written.text)
  write(@table, table, edit written.table)
}

fn write(path: Path, bytes: [u8], edit written: Frozen<List<u8>>?) {
  io.save(path, bytes)
  written = Frozen.of(copy bytes)
}
