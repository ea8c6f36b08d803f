// These tests run the real main on a fake terminal. Time is simulated, so waiting takes no time.
import sockets { FakeSignals }
import system { FakeDisk, FakeEnv, FakeLog, FakeStdin, FakeStdout }
import tasks
import unix { FakeTerminal }

const handbook = "# 1 Pay\nSee section 2.\n# 2 Leave\n"

fn disk_with_handbook() -> FakeDisk {
  var disk = FakeDisk.new()
  disk.files["in.md"] = copy handbook.bytes
  disk
}

with Env = FakeEnv { vars: Map(), arguments: ["in.md", "out.md", "table.tsv"] },
  Fs, Disk, FileInfo, FileControl = disk_with_handbook(),
  Log = FakeLog.new(),
  Signals = FakeSignals.new(),
  Stdin = FakeStdin { input: [], stays_open: true },
  Stdout, Console = FakeStdout.new(),
  Terminal = FakeTerminal.new()

test "q quits, and the terminal is put back" {
  // If the q were lost, the program would rightly keep running.
  run_as_written()
  Stdin.after(2s, "q")
  expect main() == 0 and Terminal.mode is :normal
  expect Stdout.out.contains("Leave")
}

test "Ctrl-C isn't a success" {
  run_as_written()
  Stdin.after(1s, "\x03")
  expect main() == 130
}

test "the terminal is put back after SIGTERM" {
  run_as_written()  // If the signal were lost, the program would rightly keep running.
  Signals.after(1s, :term)
  _ = main()
  expect Terminal.mode is :normal and Signals.exit_signal == :term
}

test "it says so if there's no terminal" {
  Terminal.attached = false
  expect main() == 1 and Log.lines.any(line => line.contains("can't use the terminal"))
}

test "a file that can't be used is explained" {
  (text, reason) =
    each(("1. Pay\n", "no numbered headings"), ("# 1 A\n```\n", "at line 2 is never closed"))
  Fs.files["in.md"] = copy text.bytes
  expect main() == 1 and Log.lines.any(line => line.contains(reason))
}

test "so is a missing one" {
  Fs.files.clear()
  expect main() == 1 and Log.lines.any(line => line.contains("no such file"))
}

fn type_slowly(keys: Str) {
  run_as_written()  // If a key were lost, the program would rightly keep running.
  for index, key in keys.char_list() { Stdin.after(1s * (index + 1), "{key}") }
}

test "s writes the text and the table, as often as it's pressed" {
  type_slowly("sJsq")
  expect main() == 0
  expect io.read_text("out.md") == "# 1 Leave\n# 2 Pay\nSee section 1.\n"
  expect io.read_text("table.tsv") == "old\tnew\ttitle\n1\t2\tPay\n2\t1\tLeave\n"
  expect io.read_text("in.md") == handbook
}

test "sections with no chapter above them are refused, before the screen opens" {
  io.save("in.md", "# Leave\n## 4.1 Holidays\n## 4.2 Sickness\n")
  type_slowly("sq")
  expect main() == 1 and Stdout.out.is_empty()
  expect Log.lines == ["shuffler: section 4.1 at line 2 needs a numbered chapter heading above it"]
  expect not io.exists("out.md") and not io.exists("table.tsv")
}

test "under their chapter, they're saved as they were" {
  text = "# 4 Leave\n## 4.1 Holidays\n## 4.2 Sickness\n"
  io.save("in.md", text)
  type_slowly("sq")
  expect main() == 0 and io.read_text("out.md") == text
}

test "a file that's there already is replaced only after a yes" {
  name: Path = if each(true, false) { "out.md" } else { "table.tsv" }
  io.save(name, "precious")
  answer = each("y", "n")
  type_slowly("s{answer}q")
  expect main() == 0 and (io.read_text(name) == "precious") == (answer == "n")
}

test "a failed save is shown, and the changes still count as unsaved" {
  Fs.free_bytes = 0
  type_slowly("Jsqy")
  expect main() == 0 and Stdout.out.contains("Not saved:") and Stdout.out.contains("anyway?")
}

test "Ctrl-C asks once before changes are lost" {
  type_slowly("J\x03\x03")
  expect main() == 130 and Stdout.out.contains("anyway?") and not io.exists("out.md")
}

test "outputs that clash are refused at the start" {
  Env.arguments = match each(0..3) {
    0 => ["in.md", "./in.md", "table.tsv"]
    1 => ["in.md", "out.md", "in.md"]
    else => ["in.md", "out.md", "out.md"]
  }

  expect main() == 1 and Log.lines.any(line => line.contains("OUT and TABLE have to be"))
}

test "what's left to mend in the saved text is printed at the end" {
  io.save("in.md", "# 1 A\n**shift**\n# 2 B\nA shift\x07\n")
  type_slowly("Jsq")
  expect main() == 0 and Stdout.out.contains("definition in §2\n    line 4: A shift")
  expect not Stdout.out.contains("shift\x07")
}

test "so is every other warning, but none from a change that wasn't saved" {
  io.save("in.md", "# 1 A\nsection 8\nsection 9\n# 2 B\nclause 1\n")
  type_slowly("sJqy")
  expect main() == 0
  expect Stdout.out.ends_with(
    "§1: refers to a section that doesn't exist\n    line 2: section 8\n"
      + "§1: refers to a section that doesn't exist\n    line 3: section 9\n"
  )
}

test "the printed warnings go by the answers that were saved, and have no marks" {
  io.save("in.md", "# 1 A\nsection 8\nsection 9\n")
  type_slowly("wnwswnwqy")
  expect main() == 0 and not Stdout.out.contains("line 2: section 8\n")
  expect Stdout.out.ends_with("§1: refers to a section that doesn't exist\n    line 3: section 9\n")
}

// Runs main on the owner's example, while `writer` presses keys and uses the disk.
fn run_beside<E>(writer: concurrent fn() fails E) {
  run_as_written()  // If a key were lost, the program would rightly keep running.
  io.save("in.md", staff)
  Stdin.after(1s, "")
  (exit_code, _) = tasks.all(
    () => main(),
    () => {
      writer()
      Stdin.after(1s, "qy")
    },
  )

  expect exit_code == 0
}

// Returns what's drawn in answer.
fn press(keys: Str) -> Text {
  drawn = Stdout.out.size
  Stdin.after(1s, keys)
  Stdin.after(3s, "")  // A read that's waiting only wakes for what was scheduled before it began.
  expect tasks.sleep(2s) is :woke
  Stdout.out[drawn..].utf8_lossy()
}

const staff = "# 1 Pay\n## 1.1 Rates\n## 1.2 Payday\n# 2 Leave\nAsk first.\n"
const output_names = ["out.md", "table.tsv"]

fn outputs() -> List<Text?> {
  output_names.map(name => Fs.files.get(name).map(bytes => bytes.utf8_lossy()))
}

test "a later save asks before it replaces a correction" {
  corrected = each("out.md", "table.tsv")
  run_beside(() => {
    _ = press("s")
    first = outputs()
    expect not press("Js").contains("Replace") and outputs() != first

    Fs.files[corrected][2] = 'x'
    before = outputs()
    expect press("Ks").contains("Replace")
    _ = press("n")
    expect outputs() == before and press("q").contains("anyway?")

    _ = press("nsy")
    expect outputs() == first
  })
}

test "an output that was removed is written again without a question" {
  run_beside(() => {
    _ = press("s")
    io.remove("out.md")
    expect not press("Js").contains("Replace") and io.read_text("out.md").starts_with("# 1 Leave")
  })
}

// What another program does to an output.
type Tampering = change_letter | add_line | empty | remove | write_same

// With room only for the table's notice, a save fails after its first write.
type Room = plenty | for_notice | nothing

type Event = move | tamper(is_table: Bool, Tampering) | save(Room, says_yes: Bool)
type Events = List<Event> where it.size <= 10

fn tamper(name: Str, how: Tampering) {
  had = Fs.files.get(name).map(bytes => bytes.utf8_lossy()) else "mine"
  match how {
    :change_letter => io.save("./{name}", had.replace("e", "E"))
    :add_line => io.save("./{name}", had + "\n")
    :empty => io.save("./{name}", "")
    :remove => io.remove("./{name}")
    :write_same => io.save("./{name}", had)
  }
}

test "a save asks exactly when it would replace what it didn't write, and waits for a yes" (
  events: Events,
) {
  run_beside(() => {
    var written: List<Text?> = [none, none], is_swapped = false
    for event in events {
      before = outputs()
      match event {
        :move => {
          _ = press(if is_swapped { "K" } else { "J" })
          is_swapped = not is_swapped
        }
        :tamper(is_table, how) => tamper(output_names[if is_table { 1 } else { 0 }], how)
        :save(room, says_yes) => {
          Fs.max_file_size = match room {
            :plenty => 1000
            :for_notice => 40
            :nothing => 0
          }

          has_others_work = [0, 1].any(at => before[at] is not none and before[at] != written[at])
          expect press("s").contains("Replace") == has_others_work
          if has_others_work {
            expect outputs() == before
            _ = press(if says_yes { "y" } else { "n" })
          }

          Fs.max_file_size = 1000
          if (has_others_work and not says_yes) or room is :nothing {
            expect outputs() == before
          } else if room is :for_notice {
            written[1] = "The last save didn't finish.\n"
            expect outputs() == [before[0], written[1]]
          } else {
            expect io.read_text("out.md").starts_with("# 1 Leave") == is_swapped
            expect io.read_text("table.tsv").ends_with("\n2\t1\tLeave\n") == is_swapped
            written = outputs()
          }
        }
      }
    }
  })
}

const own_links = "[Pay](staff.md#1-pay) [1.1 Rates](./staff.md#11-rates) [x](old/staff.md#1-pay)"

fn open_own_links(keys: Str) {
  Fs.files["docs/staff.md"] = copy staff.replace("Ask first.", own_links).bytes
  Env.arguments[0] = "docs/staff.md"
  type_slowly(keys)
  expect main() == 0
}

test "a link that names the writer's own file follows its section" {
  open_own_links("Jsq")
  expect io.read_text("out.md").lines()[1]
    == "[Pay](staff.md#2-pay) [2.1 Rates](./staff.md#21-rates) [x](old/staff.md#1-pay)"
  expect not Stdout.out.contains("line 5")
}

test "it's listed before its section is deleted" {
  open_own_links("jdnq")
  expect Stdout.out.contains("1 place refers to it") and Stdout.out.contains("refers to §1.1")
}

test "a new title is saved, and is then no longer an unsaved change" {
  type_slowly("e days\rsq")
  expect main() == 0 and io.read_text("out.md") == handbook.replace("Pay", "Pay days")
  expect io.read_text("table.tsv") == "old\tnew\ttitle\n1\t1\tPay days\n2\t2\tLeave\n"
  expect io.read_text("in.md") == handbook
}

const bakery: [u8] = embed "../examples/handbook.md"

test "README.md's example runs as it's shown" {
  io.save("in.md", bakery)
  type_slowly("Jw\x1bsq")
  expect main() == 0
  expect io.read_text("table.tsv").lines() == [
    "old\tnew\ttitle",
    "1\t2\tWorking hours",
    "1.1\t2.1\tShifts",
    "1.2\t2.2\tSwapping",
    "2\t1\tPay",
    "2.1\t1.1\tRates",
    "2.2\t1.2\tPayday",
    "3\t3\tSafety",
    "3.1\t3.1\tHygiene",
    "3.2\t3.2\tOvens",
    "4\t4\tLeave",
    "4.1\t4.1\tHolidays",
    "4.2\t4.2\tSickness",
  ]

  expect io.read_text("out.md").contains("For what a shift pays, see section 1.1.")
  expect Stdout.out.ends_with("""
    §1.1: "shift" is now used ahead of its definition in §2.1
        line 21: Each shift is paid by the hour.…
    §3.1: a number is left as it is, but may mean the old 2 Pay
        line 32: Wash your hands, as section 2 of the Food Safety Act…

    """)
}
