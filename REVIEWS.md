# Reviews
## 2027-01-07, at 064db90
### What was tried
All of it went through the built program, on a pseudo-terminal.

- About 90 texts written by hand: odd headings, links, citations, terms and titles, Latin-1, and the gaps that README.md names. Some results were rendered with rustdoc.
- 30,000 generated sessions of moves, deletions, successors, answers and titles, on odd Markdown. None panicked. In a quarter of them everything was then undone, and the save was the same as one with no changes.
- 12,000 generated sessions whose links were followed by GitHub's rule for anchors. They found bug 4, and nothing once titles that are nearly alike were left out.
- Outputs that are links to FILE or to each other, an output edited between saves, a missing folder, long titles and a tiny window. FILE was never changed, and nothing was replaced without a yes.
- 10,000 sections, a table of 50,000 lines and 12 MB of embedded pictures each took about a second or less. A session with a new title took over a minute on 5,000 sections that share one title and each link to it, which no real handbook would have.

### Bugs, worst first
Each input has `/` for a line break. The keys start from the first section, and then the text is saved. None of these gives a warning, unless that's said.

1. **A move breaks a link to the writer's own id, if the id is spelled like its heading.**
   - Input: `# 1 Pay` / `<a id="1.1-rates"></a>` / `## 1.1 Rates` / `# 2 Leave` / `See [rates](#1.1-rates).`, and `J`.
   - Right: the link still leads to Rates (rule 1). It would if it were left alone.
   - Seen: the link becomes `#2.1-rates`, while the id stays `1.1-rates` and the heading's anchor is `21-rates`. Rendered, it worked before and leads nowhere now. With `## 1.1 Rates <a id="11-rates"></a>` and a link to `#11-rates`, the link likewise leaves its id and becomes `#21-rates`.
2. **A move sends a link to another section, if two have its title or define its name.**
   - Input: `# 1 Pay` / `## 1.1 Overview` / `# 2 Leave` / `## 2.1 Overview` / `# 3 Help` / `See [pay](#overview).`, and `J`.
   - Right: the link still leads to Pay's overview (rule 1), or there's a warning, as there is for two unnumbered headings with one anchor. README.md names links by a title alone among those that it reads.
   - Seen: the link is unchanged and Leave's overview is now first, so it leads there.
   - The same happens with `[f]: pay.pdf` in chapter 1 and `[f]: leave.pdf` in chapter 2. After `J`, `[the form][f]` leads to leave.pdf, though NOTES.md says that the first in the original counts. A `[^1]` that's defined in both chapters does so too.
3. **A range whose end is shortened is rewritten wrongly.**
   - Input: chapters 1 to 4, with 1.1, 1.2 and 1.3 in the first, and `See sections 1.1–3.` in the second. Move chapter 4 to the top with End, `m`, Home, `b`.
   - Right: `sections 2.1–3`, since it means 1.1 to 1.3, or else a warning about the 3 (rule 1).
   - Seen: `sections 2.1–4`, though there's no 2.4. A hyphen does the same.
4. **A deletion misses a link, if an earlier heading differs from its own only by a space or a hyphen.**
   - Input: `# 1 Laptops` / `### Set up` / `# 2 Phones` / `### Setup` / `# 3 Help` / `See [phones](#setup).`, and `j`, `d`, `y`.
   - Right: the link is listed before Phones is deleted (rule 4), and warned of afterwards. The other heading's anchor is `#set-up`.
   - Seen: "Nothing refers to it", and the link is left dead. Deleting or moving Laptops gives a false warning instead. Numbered headings go wrong too: with `1.1 Parttime` ahead of `11 Part time`, a link to `#11-part-time` follows 1.1.
5. **A heading stops being one, if the text ends in HTML and its last section is moved up.**
   - Input: `# 1 Pay` / `See [pay](#1-pay).` / `# 2 Leave` / an empty line / `<table><tr><td>Days</td></tr></table>`, with one line break at the end, and `J`. A last line of `<img src="a.png">` does the same.
   - Right: Pay is still a section for a reader, and its links work (rules 1 and 3). If no empty line may be added, the writer is warned.
   - Seen: `# 2 Pay` comes straight below the HTML, so Markdown takes it for a part of that block. Rendered, it's the plain text "# 2 Pay", and `#2-pay` leads nowhere.
6. **A new title damages a bold heading, and drops a dash after the number.**
   - Input: `# 1 Pay` / `## **1.1 Rates**` / `## 1.2 — Sick pay`. On each subsection press `e` and Ctrl-U, type a title, and press Enter.
   - Right: `## **1.1 Wages**` and `## 1.2 — Sickness`. The ticket keeps the heading's marks, and what stands between the number and the title.
   - Seen: `## **1.1 Wages`, whose stars are never closed, and `## 1.2 Sickness`. The line for editing does show `Rates**` and `— Sick pay`, and TABLE has such titles that way too.
7. **TABLE loses the accented letters of a FILE that's Latin-1.**
   - Input: `# 1 Caf\xE9` / `# 2 B`, and `J`.
   - Right: the title is `Café`, as it was read (NOTES.md). The program does write an `é` once that title has been edited.
   - Seen: `Caf` and U+FFFD. OUT is right.

### For the owner to decide
These may be deliberate, and most are in README.md or NOTES.md. Each was seen, and could hurt a writer.

- **Should a term count without its brackets?** After `**full-time equivalent (FTE)**`, neither "full-time equivalent" nor "FTE" is a use. Moving them ahead of it, or deleting it, gives no warning. Nor does "children" for `**Child**`.
- **Should a glossary's `**Shift** – the hours worked` count as the definition?** An earlier `**shift**` for emphasis wins, and the glossary is then deleted with no warning.
- **Should more citations be doubtful?** These are changed with no warning: `section 3 of Part II of the Labour Act`, `the Act (section 2)`, `section 2 of the OSHA handbook`, `chapter 2 bankruptcy`, the 2 in `chapter 1: section 2`, and `section 2` in quoted law or fenced code.
- **Should more wordings be read?** These go stale with no warning: `section no. 2`, `s. 2`, `section #2`, `Part 2` and `chapter two`.
- **Should a deletion list every range that covers the section?** It says "Nothing refers to it" for chapter 2 and an unanswered `clauses 1 to 3`. It says so too for `chapters 1 to 3` typed in a title, once the first three chapters have been reversed, and no warning follows.
- **Should a deletion list every use of a term?** Three uses in one section are shown as "1 place".
- **Should these links get a warning?** `#after-section-2` is left dead when the heading `1.1 After section 2` becomes `2.1 After section 1`. And a move can give a retitled `2.1 Wages` the anchor of an `<a id="21-wages">` elsewhere.
- **Should the outline and TABLE have a title as it's saved?** After a move, TABLE can say `Pay, see section 2.2` where the heading says `Pay, see section 1.2`.
- **Should a successor's reference be warned of if it names the old title?** `section 1.2 (Sick pay)` becomes `section 2.1 (Sick pay)`, though 2.1 is Sickness. A link's label would get a warning.
- **Should a save say that FILE has changed since it was opened?** OUT is written without the newer edits, and it's meant to take FILE's place.
