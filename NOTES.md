# Notes
## What must always hold
1. Every reference points to the same section after a change as before it, through every move, deletion, undo and redo. So does a link to a numbered heading, whether it's inline, a definition, HTML or a picture, and even if it names my own file. Only my own choice gives one a new meaning or says that it has none, even once its section is gone.
2. Settling one place never breaks another reference or link, apart from the limit that README.md gives for ids and titles.
3. Apart from heading marks, section numbers, the titles that I enter and the anchors of links that my choices change, my text is kept byte for byte.
4. Until I answer for it, no doubtful number changes, and nor does a quantity or a date that's set aside, a number in a picture's address, an id of mine or the address of a link to one. A picture whose address is one of my headings, as in `![x](#11-rates)`, goes by rule 1.
5. A section moves with all of its subsections, and becomes a chapter only if I make it one. No section is lost or doubled.
6. A title's words change only when I enter new ones, which never changes any section's number or place. They then stay with their section through every move, undo and redo.
7. Nothing is deleted until I've been shown everything that still refers to it.
8. I'm warned when a marked term is used ahead of its definition, when the section that a doubtful number may mean is renumbered or deleted, and when a section leaves the chapter that a reference names it with.
9. The table of old and new numbers tells the truth about the new document.
10. My original file is never changed, and a save never replaces anything that the program didn't write itself, unless I've just said yes.

## Other rules
### Headings
- The text is Markdown. A heading with no `#` isn't recognized, since it can't be told from an item of a numbered list.
- A section's level comes from its number, and not from its marks. `4.0` with a chapter's marks is chapter 4. Marks stop at six, and deeper sections differ only by their numbers.
- A heading whose number has no dot is a section only if it has as few marks as the chapters, so `### 1. First step` is ordinary text. So are a title such as `# 10 rules` above the chapters, and a year such as `# 2027 plans`. A heading with a subsection of its own, as `# 4 Leave` has in `4.1`, is never a title.
- A heading's dotted number is set aside only if it isn't the one that would come next in FILE, which after 1.5 is 1.6, 1.5.1 or 2, and where a chapter's `4.0` has one part. Then it's a date if it has three parts, with a four-digit year first or last, whatever its day and month. Otherwise it's a quantity if its heading has more marks than the last section above it whose number has as many parts.
- Such a number is never a reference or doubtful, even in `### Section 1.5`, and has no say in which marks are the chapters'. A date gets only the warning that any unnumbered heading would. A quantity gets its own in place of that one, at the back too.
- Saving closes gaps in the numbers and drops leading zeros, even if nothing was moved. Chapters count from the lowest chapter number in the file.
- Text before the first section stays at the front. An unnumbered chapter after the last section stays at the end, with all that follows it.
- Any other unnumbered heading belongs to the section above it. If it has more marks, they change with that section's. If not, it gets a warning.
- A line that has only `<a>` anchors goes with the heading below it, even across empty lines.
- Headings don't count in front matter, fenced code or HTML comments, and nor do terms in the last two. References do. A file with such code or a comment left open is refused, as is one with no numbered heading.
- If the first line is `---` and the second isn't empty, front matter runs to the next line that's `---` or `...`, and without one there's none. Blanks at the ends of those lines don't count. Code or a comment that's left open in it ends with it.
- A fence that's indented four columns more than its block's doesn't close it. A block that's itself indented by four ends at the next line with no indent, if it isn't closed by then.

### Moving and deleting
- Up and down keep a section's level. From the edge of its parent, it goes into the next possible parent.
- A promoted section moves past its later siblings, and leaves them with their parent. A demoted one becomes the last subsection of the one before it.
- The last remaining chapter can't be deleted.

### References
- A reference to a number that no section has gets a warning, and is left alone unless a section takes that number. Then it gets `??`.
- A reference to a number that two sections had follows the first, with a warning until it's answered.
- Both ends of a range follow their sections, whether it's `sections 2 to 4` or `section 2 to section 4`. It counts as just two numbers if FILE had those sections the other way round.
- In a reference or a label, the tags b, i, em and strong are read as `**` is, even with attributes, unless they're wrapped or have a reference of their own in them. `&#160;` and `&#xA0;` are read as `&nbsp;` is.
- A chapter is named beside a number, or a list of them, that follows a word for a section other than "chapter", if `of chapter N` or `in chapter N` comes straight after it. Failing that, it is if `chapter N` comes straight before its word, with at most a comma or an opening bracket between. `ch.` and `chap.` count as "chapter", a wrapped line's break as a space, and a detail such as `(a)` as a part of its number.
- Whether a section has left the chapter that it's named with goes by what the two numbers mean now, while both remain, so a successor can bring that warning or end it. Any depth counts as inside. A doubtful number gets it only while it has no warning of its own. In a typed title, the outline as it is then stands for FILE.

### Doubtful numbers
Each of these goes for a list of numbers too.

- A number with no dot is doubtful if a chapter is named beside it. The 2 of `section 2 of chapter 1` may mean 1.2, or chapter 2 if FILE has no 1.2. The 1 follows its chapter.
- So is any number after clause, article, paragraph, para or para., singular or plural and in any case.
- So is one whose word for a section comes straight after Act, Code, Regulation, Regulations, Ordinance, CFR, C.F.R., USC or U.S.C., with those capitals, in the same sentence. A four-digit year, a comma on either side of that or on both, and a wrapped line's break may stand between. The last dot of C.F.R. or U.S.C. never ends a sentence.
- So is one after `sec` or `secs`, with or without a dot, if that comes straight after a number.
- So is a number with no dot that follows a comma in a list of references, and the rest of that list, if the list's word is singular or an "and" or "or" came before that comma. The 2 is in `sections 1 and 3, and 2 extra days`, but not in `sections 3, 2, and 1`. `§` is singular and `§§` plural, while "see" is neither. `;` isn't a comma, `&` and `/` aren't "and" or "or", and a `??2` is never taken for a quantity.
- So is one that's part of a name, an address or a formula, as in `chapter_1.md`, `#sec.1`, `section[1]` and `ch > 1`, or opens brackets that aren't a link's label, as in `see [1]`.
- So is one that begins a line as `2. ` or `2) ` does. It's a reference only if the line above breaks off at words such as `in section` or `sections 1 and`, and no item of a list lines up with it.
- If a list breaks off before its "and", "or" or "to", as `chapters 2 above and 1 below` does, the other numbers in its sentence are doubtful.
- A picture's address is what's in `![x](…)`, even with spaces in it, in a style's `url(…)`, in the `href` of an `<image>`, or in any tag's src, srcset, data-src, data-srcset, poster, background, data or xlink:href.

### Links
- An address is within the text if it begins with `#`, or with exactly FILE's name without its folders, bare or behind `./`, and then a `#`. The name is never changed. Any other address, even one that spells the name with `%20`, is another file's. A title or an address may be in single or double quotes.
- The number that begins a link's label is repaired if it's that of the link's section, whatever word comes before it. In a label that's also its link's name, as in `[4.2 Sick leave]` or `[4.2 Sick leave][]`, it's doubtful. The rest of a label is ordinary text, and so is a title, and a picture's description. A link's address is never read as text.
- A name that has a definition, as `[section 4]` may, is read without the words around it, so that the two always change together. Where a name is defined twice, the first in FILE counts.
- A link finds its heading whether or not the anchor has the letters of the heading's HTML tags, comments and entities, so `#4-qa` leads to `# 4 Q&amp;A`. For this a tag ends at its first `>`, while a new anchor leaves out the whole of `<b title="a > b">`.
- Where headings have one anchor, as `1.1 Rates` and `11 Rates` do, `#11-rates` means the first and `#11-rates-1` the second, as on GitHub. `#1.1-rates` goes by its dots.
- An anchor keeps the dots, hyphens or underscores between the parts of its section's number, as in `#4.2-sick-leave`, even once it's pointed elsewhere. One that had none, such as a chapter's, gets none.
- If any heading has a reference or a numbered label in it, that number is repaired in links to the heading too, and counts as a reference there.
- A link with no section's number in it gets no `??` when what it leads to is deleted, but only a warning. Such links don't count in fenced code and comments. Nor does an id, even in code or a comment within a line.
- The label of a link to an id is repaired if the id is spelled like that section's anchor. So it is if the id is in or above the section's heading and is spelled as that begins, but for some number, as `1.1-rates` is once Rates is 2.1. Such a label gets the warning for an old title too.
- When that id's section is deleted, the label's `??` and its warning stand for the link. If `t` or a successor gives the label another section, the address stays and gets a warning of its own.
- A link such as `#2-ete` that matches no heading or id is left as it is, with a warning. `#` and `#top` get none.
- Before a deletion, a link counts as one place together with a reference to the same section in its label. `[4.2 Sick leave][r]` and the definition of r are two places.

### Terms
- A term that's in bold several times is defined where "means", "is a" or the like follows it, or else where it's first in bold. Bold words such as Note, Warning and "not" aren't terms, and no HTML tag defines one, but a new title can.
- A term gets one warning for each section that uses it early, and none for the section that defines it. One that was early when the file was opened is listed after the new ones. Its uses also get a warning if its definition is deleted, or dropped by a new title.

### Answers and successors
- After an answer, the warnings keep their order, and the next one is selected, or the last if none follows. Undo and redo in the list select a warning that they bring back.
- The list stays open when it's empty, and there `q` quits. In a list with warnings, `q` goes back to the outline.
- Esc or `q` goes back to the list from choosing a section, and to the outline from choosing a successor or a place.
- `y` on a number whose section is deleted makes it follow that section's successor, or gives it `??` if there's none. A heading's number that gets `??` that way gives it to the links to that heading too, with warnings. If two sections had the number, it gets the warning for that.
- A successor takes over only from the sections that go in that deletion.
- `t` also applies to a link to a section whose number was used twice, and to a `??4.2` or a `#??42-sick-leave` from an earlier session. A `??4.2` that begins such a link's label follows it. Nothing gets `??` twice.
- A reference in a link's label or name, to the link's own section, is a part of the link. So `t` on either points both, with every other label of the same definition, and `n` doesn't apply.
- A number that's settled in a heading changes in the links to that heading, even those by its title alone. `t` on such a link's warning settles it in the heading, and the link still leads there.
- One answer settles a link's name, or an id such as `{#rule-4.2}`, in every place that has it. While that would make it read like another name that doesn't lead to the same section, its number is kept behind `??`, with a warning. If it got `n`, the other's number is the one that's kept so.
- A link that's pointed at another section gets GitHub's anchor, with `-1` if an earlier heading has the same one. Letters of a heading that isn't UTF-8 are written as `%C3%A9` is.
- Where a heading shares its anchor with one that has a settled number or a new title, or did in FILE, the `-1` of links to either is kept right.
- A label's words are just the old title if they differ from it only in case, punctuation, and a number or a `section 4.2` in front.
- The settled 2 of `section 2 of chapter 1` stays counted while its section is directly in the one that the 1 now means, even if that's no longer a chapter. Otherwise it's written whole, with a warning.
- Each end of a range is settled by itself. A range with a doubtful end counts as one once either end is answered, and stops being one if either gets `n`. It's compared with what it covered in FILE, where an end that no section had counts as the first section chosen for it.

### Titles
- A title is opened as it would be saved, with the numbers that its references have now. A space that doesn't break after the heading's number, and closing marks such as ` ##`, aren't part of it, and stay.
- Backspace or Ctrl-H removes a letter together with its accents. A paste's line breaks become spaces. The arrows, Tab and the mouse do nothing. Enter on a title as it was, even an empty one, is no change.
- A number that's left in place at the start of a title keeps its meaning and its answer, unless the new words change how it's read. One that's typed goes by the outline as it is then, and follows its section. If that's deleted, it's as it was typed, behind `??`.
- If a retitled section is deleted, links to it are written from what FILE had.
- A title is refused if it adds a control character, a link to a heading, or a link's name that has a reference in it. In a FILE that isn't UTF-8 it can add only ASCII, so that the text doesn't get a second encoding.
- It's also refused if it drops an id that a link leads to, or repeats an id or a title that a link goes by. That's checked when it's entered, and not after later moves. A link that has a warning for leading nowhere doesn't count, and keeps its warning even if the new title is the one that it names.
- The outline, the questions, the warnings and TABLE have each title as it was read or last entered, even if a reference in it has been renumbered since. Quotes and line numbers are FILE's, but a warning about typed words quotes the new title.

### Saving
- After a no to replacing an output, neither is written. A yes is for one save, even if that fails. An output that can't be read back, such as a device, is asked about every time.
- If a save fails partway, the table says so in place of its numbers. What it did write is the program's own, so trying again doesn't ask about that.
- A move, a deletion, a title and an answer are each one step for undo, and an unsaved change. `q` and Ctrl-C ask before those are lost. A second Ctrl-C or a signal ends the program without saving.
