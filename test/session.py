#!/usr/bin/env python3
"""Rearranges a small text through a real terminal."""
from pathlib import Path

from terminal import Terminal

Path("in.md").write_text("# 1 Pay\nSee section 2.\n# 2 Leave\n")
terminal = Terminal("in.md")
terminal.press("", then_shows="Leave")
terminal.press("J", then_shows="now")
terminal.quit()
