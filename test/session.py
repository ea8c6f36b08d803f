#!/usr/bin/env python3
"""Rearranges a small text through a real terminal."""
from pathlib import Path

from terminal import Terminal

Path("in.md").write_text("# 1 Pay\nSee section 2.\n# 2 Leave\n")
terminal = Terminal("in.md", "out.md", "table.tsv")
terminal.press("", then_shows="Leave")
terminal.press("J", then_shows="now")
terminal.press("s", then_shows="Saved")

# A save goes ahead over its own files, and asks before it replaces a correction.
terminal.press("K", then_shows="2 is")
terminal.press("s", then_shows="Saved")
Path("out.md").write_text("# 1 Pay\nSee section 1.\n# 2 Leave\n")
terminal.press("Js", then_shows="Replace")
assert Path("out.md").read_text() == "# 1 Pay\nSee section 1.\n# 2 Leave\n"
terminal.press("y", then_shows="Saved")
terminal.quit()
assert Path("out.md").read_text() == "# 1 Leave\n# 2 Pay\nSee section 1.\n"
assert Path("table.tsv").read_text() == "old\tnew\ttitle\n1\t2\tPay\n2\t1\tLeave\n"

# A doubtful number is settled in the list of warnings.
Path("in.md").write_text("# 1 Pay\nSee clause 2.\n# 2 Leave\n")
terminal = Terminal("in.md", "settled.md", "settled.tsv")
terminal.press("", then_shows="Leave")
terminal.press("Jw", then_shows="»2«")
terminal.press("yws", then_shows="settled.tsv")
terminal.quit()
assert Path("settled.md").read_text() == "# 1 Leave\n# 2 Pay\nSee clause 1.\n"

# A title is typed, and its link follows.
Path("in.md").write_bytes(b"# 1 Pay\r\n[x](#2-leave)\r\n# 2 Leave\r\n")
terminal = Terminal("in.md", "titled.md", "titled.tsv")
terminal.press("", then_shows="Leave")
terminal.press("je\x15\r", then_shows="empty")
terminal.press("Congéé\x7fs\rs", then_shows="titled.tsv")
terminal.quit()
assert Path("titled.md").read_bytes() == "# 1 Pay\r\n[x](#2-congés)\r\n# 2 Congés\r\n".encode()
