# Notes
## What must always hold
1. Every reference points to the same section after a change as before it, through every move, deletion, undo and redo. So does a link to a numbered heading, whether it's inline, a definition, HTML or a picture, and even if it names my own file. Only my own choice gives one a new meaning or says that it has none, even once its section is gone.
2. Settling one place never breaks another reference or link, apart from the limit that README.md gives for ids and titles.
3. Apart from heading marks, section numbers, the titles that I enter and the anchors of links that my choices change, my text is kept byte for byte.
4. Until I answer for it, no doubtful number changes, and nor does a quantity or a date that's set aside, a number in a picture's address, an id of mine or the address of a link to one. A picture whose address is one of my headings, as in `![x](#11-rates)`, goes by rule 1.
5. A section moves with all of its subsections, and becomes a chapter only if I make it one. No section is lost or doubled.
6. A title's words change only when I enter new ones, which never changes any section's number or place. They then stay with their section through every move, undo and redo.
7. Nothing is deleted until I've been shown everything that still refers to it.
8. I'm warned when a marked term is used ahead of its definition, when the section that a doubtful number may mean is renumbered or deleted, and when a section leaves the chapter that a reference names it with.
9. The table of old and new numbers tells the truth about the new document.
10. My original file is never changed, and a save never replaces anything that the program didn't write itself, unless I've just said yes.

## Other rules
### Headings
- The text is Markdown. A heading with no `#` isn't recognized, since it can't be told from an item of a numbered list.
- A section's level comes from its number, and not from its marks. `4.0` with a chapter's marks is chapter 4.
- A heading whose number has no dot is a section only if it has as few marks as the chapters, so `### 1. First step` is ordinary text. So are a title such as `# 10 rules` above the chapters, and a year such as `# 2027 plans`. A heading with a subsection of its own, as `# 4 Leave` has in `4.1`, is never a title.
- The number that would come next goes by the last section's number in FILE, so after 1.5 it's 1.6, 1.5.1 or 2. A chapter's `4.0` has one part here too.
- A heading's date or quantity is never a reference or a doubtful number, even in `### Section 1.5`, and has no say in which marks are the chapters'. A date's day and month aren't checked, and it gets only the warning that any unnumbered heading would. A quantity gets its own in place of that one, at the back too.
- Saving closes gaps in the numbers and drops leading zeros, even if nothing was moved. Chapters count from the lowest chapter number in the file.
- Text before the first section stays at the front. An unnumbered chapter after the last section stays at the end, with all that follows it.
- Any other unnumbered heading belongs to the section above it. If it has more marks, they change with that section's. If not, it gets a warning.
- A line that has only anchors, such as `<a name="pay"></a>`, goes with the heading below it, even across empty lines.
- Marks stop at six, and deeper sections differ only by their numbers.
- Headings in fenced code and HTML comments don't count, and nor do terms there. References do. A file with such a block left open is refused, as is one with no numbered heading.
- The lines that open and close front matter may have blanks after them, and a second line with only blanks is empty. Code or a comment that's left open in it ends with it.
- A fence that's indented four columns more than its block's doesn't close it. A block that's itself indented by four ends at the next line with no indent, if it isn't closed by then.
- If the last line has no line break and is moved up, it gets the break from the line that's now last.

### Moving and deleting
- Up and down keep a section's level. From the edge of its parent, it goes into the next possible parent.
- A promoted section moves past its later siblings, and leaves them with their parent.
- A demoted section becomes the last subsection of the one before it.
- The last remaining chapter can't be deleted.

### References and terms
- A reference to a deleted section is written as `section ??4.2`, and a link to one as `#??42-sick-leave`, for the writer to mend or to point at another section.
- A reference to a number that no section has gets a warning, and is left alone unless a section takes that number. Then it gets `??`.
- A reference to a number that two sections had follows the first, with a warning until it's answered.
- The number that begins a link's label is repaired if it's that of the link's section, whatever word comes before it. In a label that's also its link's name, as in `[4.2 Sick leave]` or `[4.2 Sick leave][]`, it's doubtful. The rest of a label is ordinary text, and so is a title, and a picture's description. A link's address is never read as text.
- A name that has a definition, as `[section 4]` may, is read without the words around it, so that the two always change together.
- A link finds its heading whether or not the anchor has the letters of the heading's HTML tags, comments and entities, so `#4-qa` leads to `# 4 Q&amp;A`.
- Where headings have one anchor, as `1.1 Rates` and `11 Rates` do, `#11-rates` means the first and `#11-rates-1` the second, as on GitHub. `#1.1-rates` goes by its dots.
- An anchor keeps the dots, hyphens or underscores between the parts of its number, as in `#4.2-sick-leave`. One that had none, such as a chapter's, gets none.
- A link with no section's number in it gets no `??` when what it leads to is deleted, but only a warning. Such links don't count in fenced code and comments. Where a name is defined twice, the first in the original counts.
- An id in code or in a comment isn't one of mine, even within a line.
- The label of a link to an id is repaired if the id is spelled like that section's anchor. So it is if the id is in or above the section's heading and is spelled as that begins, but for some number, as `1.1-rates` is once Rates is 2.1. Such a label gets the warning for an old title too.
- When that id's section is deleted, the label's `??` and its warning stand for the link. If `t` or a successor gives the label another section, the address stays and gets a warning of its own.
- A link such as `#2-ete` that matches no heading or id is left as it is, with a warning. `#` and `#top` get none.
- Before a deletion, a link counts as one place together with a reference to the same section in its label. `[4.2 Sick leave][r]` and the definition of r are two places.
- If any heading has a reference or a numbered label in it, that number is repaired in links to the heading too, and counts as a reference there.
- A number is doubtful if it's part of a name, an address or a formula, as in `chapter_1.md`, `#sec.1`, `section[1]` and `ch > 1`, or opens brackets that aren't a link's label, as in `see [1]`.
- A picture's address is what's in `![x](…)`, even with spaces in it, in a style's `url(…)`, in the `href` of an `<image>`, or in any tag's src, srcset, data-src, data-srcset, poster, background, data or xlink:href.
- A number that begins a line as `2. ` or `2) ` does is doubtful. It's a reference only if the line above breaks off at words such as `in section` or `sections 1 and`, and no item of a list lines up with it.
- If a list breaks off before its "and", "or" or "to", as `chapters 2 above and 1 below` does, the other numbers in its sentence are doubtful.
- In the rule for quantities, a number follows a comma even with an "and" or an "or" between them. `§` is singular and `§§` plural, while "see" is neither. `;` isn't a comma, `&` and `/` aren't "and" or "or", and a `??2` is never taken for a quantity.
- `ch.` and `chap.` count as "chapter", so the 2 in `ch. 1, sec. 2` may mean 1.2. A detail such as `(a)` belongs to its number, so the 2 in `section 2(a) of chapter 1` may too.
- The tags b, i, em and strong define no terms. One is read as `**` in a reference or a label even with attributes, unless it's wrapped or has a reference of its own in them.
- A law's year may have a comma on either side, or on both, as in `Act, 1996, section 1`. The last dot of C.F.R. or U.S.C. is never taken for the end of a sentence.
- Both ends of a range follow their sections, whether it's `sections 2 to 4` or `section 2 to section 4`. There's a warning if other sections then lie between them.
- A term that's in bold several times is defined where "means", "is a" or the like follows it, or else where it's first in bold. Bold words such as Note, Warning and "not" aren't terms.
- A term gets one warning for each section that uses it early, and none for the section that defines it. One that was early when the file was opened is listed after the new ones.
- Quotes and line numbers are those of the original file. The outline and the table have each title as it was read or last entered, even if a reference in it has been renumbered since.

### Answers and successors
- After an answer, the warnings keep their order, and the next one is selected, or the last if none follows. Undo and redo in the list select a warning that they bring back.
- The list stays open when it's empty, and there `q` quits. In a list with warnings, `q` goes back to the outline.
- Esc goes back to the list from choosing a section, and to the outline from choosing a successor.
- `y` on a number whose section is deleted makes it follow that section's successor, or gives it `??` if there's none. If two sections had the number, it then gets the warning for that.
- A heading's number that gets `??` that way gives it to the links to that heading too, with warnings.
- A successor takes over only from the sections that go in that deletion.
- `t` also applies to a link to a section whose number was used twice, and to a `??4.2` or a `#??42-sick-leave` from an earlier session. A `??4.2` that begins such a link's label follows it. Nothing gets `??` twice.
- A reference in a link's label or name, to the link's own section, is a part of the link. So `t` on either points both, with every other label of the same definition, and `n` doesn't apply.
- A number that a link has from its heading's words is the heading's. `t` on its warning settles it in the heading, and the link still leads there. A link by the heading's title alone changes with a settled number too.
- A link that's pointed at another section gets GitHub's `-1` if an earlier heading has the same anchor. Its separator goes only in the section's own number. Letters of a heading that isn't UTF-8 are written as `%C3%A9` is.
- Where a heading shares its anchor with one that has a settled number, or did in FILE, the `-1` of links to either is kept right.
- A label's words are just the old title if they differ from it only in case, punctuation, and a number or a `section 4.2` in front.
- A number within a chapter goes by the section that the chapter's number now means, even if that's no longer a chapter. If that number means none, it's written whole.
- Whether a section has left the chapter that it's named with goes by what the two numbers mean now, so a successor can bring that warning or end it. Any depth counts as inside. A doubtful number gets it only while it has no warning of its own. In a typed title, the outline as it is then stands for FILE.
- A range with a doubtful end counts as a range once either end is answered, and stops being one if either gets `n`. It's compared with what it covered in FILE, where an end that no section had counts as the first section chosen for it.
- An id such as `{#rule-4.2}` counts as a name, so the links to it change with a number that's settled in it.
- Two names may be written alike if both lead to the same section. If a name that got `n` would read like another, the other's number is the one that's kept behind `??`.

### Titles
- A title is opened as it would be saved, with the numbers that its references have now. A space that doesn't break after the heading's number, and closing marks such as ` ##`, aren't part of it, and stay.
- Backspace removes a letter together with its accents. A paste's line breaks become spaces. The arrows, Tab and the mouse do nothing. Enter on a heading that had no title, with nothing typed, leaves it as it was.
- A number that's left in place at the start of a title keeps its meaning and its answer, unless the new words change how it's read. One that's typed goes by the outline as it is then. If its section is deleted, it's as it was typed, behind `??`.
- A warning about words that were typed quotes the new title, since FILE doesn't have them.
- A link by the heading's title alone gets the new title's anchor, and the `-1` of links to other headings is kept right. If the section is then deleted, links to it are written from what FILE had.
- A new title uses and defines terms like any other text. If it drops a term's only definition, the uses get the warning for a deleted one.
- A title is refused if it adds a control character, a link to a heading, or a link's name that has a reference in it. In a FILE that isn't UTF-8 it can add only ASCII, so that the text doesn't get a second encoding.
- It's also refused if a link would lose its place or have a second one: if it drops an id that a link leads to, or repeats an id or a title that a link goes by. A link that has a warning for leading nowhere doesn't count, and keeps its warning even if the new title is the one that it names.

### Saving
- The table has the columns old, new and title, with tabs between them, in the old order. A deleted section's new number is `deleted`.
- A yes is for one save, even if that fails. An output that can't be read back, such as a device, is asked about every time.
- If a save fails partway, the table says so in place of its numbers. What it did write is the program's own, so trying again doesn't ask about that.
- `q` and Ctrl-C ask before unsaved changes are lost. A second Ctrl-C or a signal ends the program without saving.
