# Reviews
## 2027-01-07, at 064db90
### What was tried
All of it went through the built program, on a pseudo-terminal.

- About 90 texts written by hand: odd headings, links, citations, terms and titles, Latin-1, and the gaps that README.md names. Some results were rendered with rustdoc.
- 30,000 generated sessions of moves, deletions, successors, answers and titles, on odd Markdown. None panicked. In a quarter of them everything was then undone, and the save was the same as one with no changes.
- 12,000 generated sessions whose links were followed by GitHub's rule for anchors. They found bug 4, and nothing once titles that are nearly alike were left out.
- Outputs that are links to FILE or to each other, an output edited between saves, a missing folder, long titles and a tiny window. FILE was never changed, and nothing was replaced without a yes.
- 10,000 sections, a table of 50,000 lines and 12 MB of embedded pictures each took about a second or less. A session with a new title took over a minute on 5,000 sections that share one title and each link to it, which no real handbook would have.

### Bugs, worst first
Each input has `/` for a line break. The keys start from the first section, and then the text is saved. None of these gives a warning, unless that's said.

1. **A move breaks a link to the writer's own id, if the id is spelled like its heading.**
   - Input: `# 1 Pay` / `<a id="1.1-rates"></a>` / `## 1.1 Rates` / `# 2 Leave` / `See [rates](#1.1-rates).`, and `J`.
   - Right: the link still leads to Rates (rule 1). It would if it were left alone.
   - Seen: the link becomes `#2.1-rates`, while the id stays `1.1-rates` and the heading's anchor is `21-rates`. Rendered, it worked before and leads nowhere now. With `## 1.1 Rates <a id="11-rates"></a>` and a link to `#11-rates`, the link likewise leaves its id and becomes `#21-rates`.
2. **A move sends a link to another section, if two have its title or define its name.**
   - Input: `# 1 Pay` / `## 1.1 Overview` / `# 2 Leave` / `## 2.1 Overview` / `# 3 Help` / `See [pay](#overview).`, and `J`.
   - Right: the link still leads to Pay's overview (rule 1), or there's a warning, as there is for two unnumbered headings with one anchor. README.md names links by a title alone among those that it reads.
   - Seen: the link is unchanged and Leave's overview is now first, so it leads there.
   - The same happens with `[f]: pay.pdf` in chapter 1 and `[f]: leave.pdf` in chapter 2. After `J`, `[the form][f]` leads to leave.pdf, though NOTES.md says that the first in the original counts. A `[^1]` that's defined in both chapters does so too.
3. **A range whose end is shortened is rewritten wrongly.**
   - Input: chapters 1 to 4, with 1.1, 1.2 and 1.3 in the first, and `See sections 1.1–3.` in the second. Move chapter 4 to the top with End, `m`, Home, `b`.
   - Right: `sections 2.1–3`, since it means 1.1 to 1.3, or else a warning about the 3 (rule 1).
   - Seen: `sections 2.1–4`, though there's no 2.4. A hyphen does the same.
4. **A deletion misses a link, if an earlier heading differs from its own only by a space or a hyphen.**
   - Input: `# 1 Laptops` / `### Set up` / `# 2 Phones` / `### Setup` / `# 3 Help` / `See [phones](#setup).`, and `j`, `d`, `y`.
   - Right: the link is listed before Phones is deleted (rule 4), and warned of afterwards. The other heading's anchor is `#set-up`.
   - Seen: "Nothing refers to it", and the link is left dead. Deleting or moving Laptops gives a false warning instead. Numbered headings go wrong too: with `1.1 Parttime` ahead of `11 Part time`, a link to `#11-part-time` follows 1.1.
5. **A heading stops being one, if the text ends in HTML and its last section is moved up.**
   - Input: `# 1 Pay` / `See [pay](#1-pay).` / `# 2 Leave` / an empty line / `<table><tr><td>Days</td></tr></table>`, with one line break at the end, and `J`. A last line of `<img src="a.png">` does the same.
   - Right: Pay is still a section for a reader, and its links work (rules 1 and 3). If no empty line may be added, the writer is warned.
   - Seen: `# 2 Pay` comes straight below the HTML, so Markdown takes it for a part of that block. Rendered, it's the plain text "# 2 Pay", and `#2-pay` leads nowhere.
6. **A new title damages a bold heading, and drops a dash after the number.**
   - Input: `# 1 Pay` / `## **1.1 Rates**` / `## 1.2 — Sick pay`. On each subsection press `e` and Ctrl-U, type a title, and press Enter.
   - Right: `## **1.1 Wages**` and `## 1.2 — Sickness`. The ticket keeps the heading's marks, and what stands between the number and the title.
   - Seen: `## **1.1 Wages`, whose stars are never closed, and `## 1.2 Sickness`. The line for editing does show `Rates**` and `— Sick pay`, and TABLE has such titles that way too.
7. **TABLE loses the accented letters of a FILE that's Latin-1.**
   - Input: `# 1 Caf\xE9` / `# 2 B`, and `J`.
   - Right: the title is `Café`, as it was read (NOTES.md). The program does write an `é` once that title has been edited.
   - Seen: `Caf` and U+FFFD. OUT is right.

### For the owner to decide
These may be deliberate, and most are in README.md or NOTES.md. Each was seen, and could hurt a writer.

- **Should a term count without its brackets?** After `**full-time equivalent (FTE)**`, neither "full-time equivalent" nor "FTE" is a use. Moving them ahead of it, or deleting it, gives no warning. Nor does "children" for `**Child**`.
- **Should a glossary's `**Shift** – the hours worked` count as the definition?** An earlier `**shift**` for emphasis wins, and the glossary is then deleted with no warning.
- **Should more citations be doubtful?** These are changed with no warning: `section 3 of Part II of the Labour Act`, `the Act (section 2)`, `section 2 of the OSHA handbook`, `chapter 2 bankruptcy`, the 2 in `chapter 1: section 2`, and `section 2` in quoted law or fenced code.
- **Should more wordings be read?** These go stale with no warning: `section no. 2`, `s. 2`, `section #2`, `Part 2` and `chapter two`.
- **Should a deletion list every range that covers the section?** It says "Nothing refers to it" for chapter 2 and an unanswered `clauses 1 to 3`. It says so too for `chapters 1 to 3` typed in a title, once the first three chapters have been reversed, and no warning follows.
- **Should a deletion list every use of a term?** Three uses in one section are shown as "1 place".
- **Should these links get a warning?** `#after-section-2` is left dead when the heading `1.1 After section 2` becomes `2.1 After section 1`. And a move can give a retitled `2.1 Wages` the anchor of an `<a id="21-wages">` elsewhere.
- **Should the outline and TABLE have a title as it's saved?** After a move, TABLE can say `Pay, see section 2.2` where the heading says `Pay, see section 1.2`.
- **Should a successor's reference be warned of if it names the old title?** `section 1.2 (Sick pay)` becomes `section 2.1 (Sick pay)`, though 2.1 is Sickness. A link's label would get a warning.
- **Should a save say that FILE has changed since it was opened?** OUT is written without the newer edits, and it's meant to take FILE's place.

## 2027-01-07, a second review, at 57bd90a
The code is the same as above, so those bugs and questions stand and aren't repeated. "What's proved" wasn't checked again.

### What was tried
All of it went through the built program, on a pseudo-terminal.

- About 130 short sessions written by hand: ordinary words and file names that resemble a reference, links and anchors in other spellings, comments, terms, ranges, odd headings, and the gaps in README.md that the first review doesn't mention. A few results were rendered with rustdoc.
- Opening OUT again after a move, a deletion or an answer. A text joined to itself, one cut short inside a fence, an empty one, UTF-16, and NUL bytes. FILE removed or renamed during a session, and a folder in OUT's place. Nothing was replaced without a yes.
- The mouse, a paste in the outline, keys typed ahead, Ctrl-C in a title and at a deletion's question, and titles with Persian, emoji, quotes or a lone `#`. No bug was found there, and nothing panicked.
- Handbooks of 1,000 sections, with a glossary of 1,000 terms, 240,000 decimals in tables, an index of 24,000 links, or 10,000 footnotes. Opening, moving, retitling, deleting and saving each took under a second.

### Bugs, worst first
Each input has ` / ` for a line break. **The three chapters** are `# 1 Pay` / `# 2 Leave` / `# 3 Help`, with the given text below them. The keys start from the first section, and then the text is saved. None of these gives a warning.

1. **A move changes a quantity, and so changes what the handbook says.**
   - Input: the three chapters, `Under section 3, 2 or more absences lead to a warning.`, and `J`.
   - Right: the 2 counts absences, so it's kept (rule 2), with at most a doubtful number's warning.
   - Seen: `Under section 3, 1 or more absences lead to a warning.` The 2 also becomes 1 in `Under section 3, 2 (two) days of notice are due`, in `You get the leave in sections 1 and 3, and 2 extra days`, and in `After a C-section 2 more weeks are paid`.
2. **A promotion makes a reference mean another section, if it names its chapter too.**
   - Input: `# 1 Pay` / `## 1.1 Rates` / `## 1.2 Bonus` / `## 1.3 Tips` / `# 2 Help` / `See chapter 1, section 1.2.`, and `j`, `j`, `H`.
   - Right: it still means Bonus (rule 1), or there's a warning that Bonus has left the chapter that's named, as there is for a settled `section 2 of chapter 1`.
   - Seen: `See chapter 1, section 2.`, which a reader takes for 1.2, and that's now Tips. `section 1.2 of chapter 1` goes the same way, and when that OUT is opened the program itself takes it for Tips. With `J`, `J` in place of `H`, it's `chapter 1, section 2.1`, which contradicts itself.
3. **A move changes a picture's address, a file's name or an id.**
   - Input: the three chapters, `<img src="Chapter 2/oven.png">`, and `J`.
   - Right: it's kept (rule 2). NOTES.md says that an address is never read as text, and that a number in a name is doubtful.
   - Seen: `<img src="Chapter 1/oven.png">`, so the picture is lost. `Chapter 2.PDF` becomes `Chapter 1.PDF`, though `Chapter 2.pdf` is kept. In `# 2 Leave <a id="sec.2"></a>` the id becomes `sec.1`, while `[leave](#sec.2)` stays and leads nowhere. `{#ch.2}` does the same.
4. **An anchor above a heading is left behind, unless its line has only `<a>` tags.**
   - Input: `# 1 Pay` / `<span id="leave"></span>` / `# 2 Leave` / `# 3 Help` / `See [leave](#leave).`, with empty lines around the span, and `J`.
   - Right: the link still leads to Leave (rule 1). NOTES.md says that a line with only anchors goes with the heading below it.
   - Seen: the span goes with Pay, so the link lands on Help's heading. Deleting Leave instead says "Nothing refers to it" (rule 4). `<div id="leave"></div>` and `<!-- TOC --><a name="leave"></a>` are left behind too.
5. **A move changes the number in a link to another file.**
   - Input: the three chapters, `[section 2](act(1).pdf)`, and `J`.
   - Right: README.md says that links to other files stay as they are, and that a reference in their label or title is doubtful. That's what happens with `act.pdf`.
   - Seen: `[section 1](act(1).pdf)`. The 2 is also changed in `[section 2 [PDF]](act.pdf)`, `<a href="act.pdf"><span>section 2</span></a>`, `<a href="act.pdf" title="section 2">` and `[r]: act.pdf "section 2"`.
6. **A chapter's number in a link's label goes stale, if the link goes by a title or an id.**
   - Input: the three chapters, `[2 Leave](#leave)`, and `J`.
   - Right: `[1 Leave](#leave)`. NOTES.md says that the number that begins a label is repaired if it's that of the link's section.
   - Seen: it stays `[2 Leave]`, and 2 is now Pay. So does `[2 Leave](#hol)`, with `<a id="hol"></a>` above the heading. `<a href="#2-leave"><span>2</span> Leave</a>` gets its new address and keeps its 2.
7. **A comment on one line counts as text, and hides a term's warnings.**
   - Input: `<!-- TODO: check **shift** -->` / `# 1 Hours` / `A **shift** lasts eight hours.` / `# 2 Pay` / `Each shift is paid.`, and `J`.
   - Right: a warning that "shift" is used ahead of its definition (rule 5), since terms in comments don't count (NOTES.md). It's given if the `-->` is on the next line.
   - Seen: no warning, and deleting Hours instead says "Nothing refers to it". An earlier `<!-- was <a id="f"></a> -->` likewise hides a link to `#f` when the section with the real id is deleted.
8. **A term is missed because of its quotation marks or its apostrophe.**
   - Input: `# 1 Intro` / `Be on time for your **shift**.` / `# 2 Words` / `"**Shift**" means eight hours.` / `# 3 Pay` / `Each shift is paid.`, and `j`, `d`, `y`.
   - Right: both uses are listed, and warned of afterwards (rule 4), since a term is defined where "means" follows it (NOTES.md). They are without the quotes.
   - Seen: "Nothing refers to it". It says so too when the definition of `**day's pay**` is deleted and the use is `day’s pay`, with a curly apostrophe. Moving that use ahead of it gives no warning.
9. **A new number turns the end of a wrapped paragraph into a list.**
   - Input: the three chapters, `For that, see section` / `2. Then ask us.`, and `J`.
   - Right: it still reads as a reference to Leave (rule 1), or there's a warning.
   - Seen: the second line is `1. Then ask us.`, and Markdown lets a 1 begin a list there. Rendered, it was one paragraph, and is now "For that, see section" above a list of one item.

### For the owner to decide
These may be deliberate. Each was seen, and could hurt a writer. There's no warning, unless that's said.

- **Should a heading that begins with a quantity or a date be a section?** With nothing moved, a save turns `### 1.5 times pay on Sundays` below 1.1 into `### 1.2 times pay on Sundays`. Under a closing `# Changes`, `## 7.1.2027` becomes `## 2.1`, and the only warning is for the unnumbered heading. The outline does show both, with "was".
- **Should a heading that's nearly a section's get a warning?** `## 1.1—Rates` and `## <a id="s"></a>2.1 Sick`, each straight below its chapter, aren't in the outline and keep their numbers when the chapters are swapped. The other way round, `# 1. Log in` inside `<pre>` is taken for a chapter and renumbered.
- **Should numbered paragraphs follow their section?** When 1.1 becomes 2.1, its paragraphs stay `1.1.1` and `1.1.2`. Deleting it says "Nothing refers to it", though another chapter has `See paragraph 1.1.2`.
- **Should a range take in its last section's subsections?** For `chapters 1 to 2`, deleting 1.1 lists the range, but deleting 2.1 doesn't. Nor is there a warning when 2.1 leaves chapter 2, or chapter 3 is demoted into it.
- **Should more wordings be ranges?** A move can leave `between sections 1.3 and 1.2`, `from section 1.3 up to section 1.2` and `[1.3 Rates](#13-rates) to [1.2 Tips](#12-tips)`.
- **Should `section 2 of this chapter` and `subsection 2 of section 1` be doubtful?** The 2 is taken for chapter 2 and changed. README.md's limit covers them, but they're everyday wordings. Its other examples were seen too: `see section 3, 1/2` becomes `2/1`, and the 2 in `section 3 above or 2 below` goes stale, as does `&sect;2`.
- **Should a move be refused, or the number held, if it makes two links' names alike?** With `[section 1]: #1-pay` and `[section 2]: act.pdf`, both become `[section 2]`, so the link to the Act leads to Pay. As README.md says, the only warning is the doubtful number's.
- **Should "above", "below" and a list of contents be warned of?** `See section 3 above` can end up ahead of section 3. The list `1. [Pay](#1-pay)` / `2. [Leave](#2-leave)` gets its new addresses, but still shows Pay as 1.
- **Should `t` mend `#chapter-??2-leave` in a later session?** That's what a deletion leaves of a link to `# Chapter 2: Leave`. Unlike `#??2-leave`, only its label can be pointed elsewhere, and the link keeps a warning.
- **Should a chapter keep its `.0`?** With nothing moved, a save turns `# 1.0 Pay` into `# 1 Pay`, and `section 1.0` into `section 1`.
