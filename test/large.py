#!/usr/bin/env python3
"""Moves the first chapter of a long handbook to its end, deletes it with a successor, and retitles that.

It checks every byte of each result.
"""
import sys
import time
from pathlib import Path

from terminal import Terminal

CHAPTERS = int(sys.argv[1]) if len(sys.argv) > 1 else 200
SECTIONS = 50
FILLER = "The rest of this paragraph is here to give the section a likely length.\r\n" * 6


def handbook(order, successor=None):
    """Each section refers and links to one in the next chapter, and uses a term from the one before."""
    number = {chapter: place + 1 for place, chapter in enumerate(order)}
    parts = []
    for chapter in order:
        parts.append(f"# {number[chapter]} Chapter{chapter}\r\n\r\n")
        for section in range(1, SECTIONS + 1):
            following = (chapter + 1) % CHAPTERS
            if following in number:
                target = f"{number[following]}.{section}"
                anchor = f"#{target.replace('.', '')}-rule-c{following}c"
            else:
                target = number[successor]
                anchor = f"#{target}-chapter{successor}"
            parts.append(
                f"## {number[chapter]}.{section} Rule c{chapter}c\r\n\r\n"
                f"A **term{chapter}x{section}** is like a term{chapter - 1}x{section}, "
                f"but see section {target}.\r\n{FILLER}\r\n"
                f'[{target} Rule]({anchor} "Rule") is <a href="{anchor}">here</a>.\r\n\r\n'
                f"[r{chapter}x{section}]: {anchor}\r\n\r\n"
            )
    return "".join(parts).encode()


def timed(name, keys, then_shows):
    start = time.monotonic()
    terminal.press(keys, then_shows)
    print(f"{name}: {time.monotonic() - start:.2f} s")


size = Path("in.md").write_bytes(handbook(range(CHAPTERS)))
print(f"{CHAPTERS * (SECTIONS + 1)} sections, {size} bytes")
terminal = Terminal("in.md", "out.md", "table.tsv")
timed("open", "", then_shows="Chapter0")
timed("list referrers", "d", then_shows="250 places")
timed("fold and go to the end", "nzm\x1b[F", then_shows=f"Chapter{CHAPTERS - 1}")
timed("move", "a", then_shows="50 warnings")
timed("save", "s", then_shows="Saved")

assert Path("out.md").read_bytes() == handbook([*range(1, CHAPTERS), 0])
table = Path("table.tsv").read_text().splitlines()
assert len(table) == 1 + CHAPTERS * (SECTIONS + 1) and table[1] == f"1\t{CHAPTERS}\tChapter0"

timed("choose a successor", "dt", then_shows="takes")
timed("delete", "\x1b[H\r", then_shows="Deleted")
# Only what differs from "Deleted" is drawn.
timed("save", "s", then_shows="Sav")
shortened = handbook(range(1, CHAPTERS), successor=1)
assert Path("out.md").read_bytes() == shortened

timed("open a title", "\x1b[He", then_shows="Ctrl-U")
timed("retitle", "\x15Été\r", then_shows="back.")
timed("save", "s", then_shows="Sav")
terminal.quit()
retitled = shortened.replace(b"# 1 Chapter1\r", "# 1 Été\r".encode())
assert Path("out.md").read_bytes() == retitled.replace(b"#1-chapter1", "#1-été".encode())
assert Path("table.tsv").read_text("utf-8").splitlines()[SECTIONS + 2] == "2\t1\tÉté"
