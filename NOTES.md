# Notes
## Open questions
- **What does the text look like?** The spec speaks of heading marks and marked terms, and names no format. I took Markdown: `## 4.2 Title` and `**term**`. A heading with no `#` isn't recognized, since it can't be told from an item of a numbered list.
- **What becomes of a reference to a deleted section?** Left alone, it would point to whichever section takes that number. So it's written as `section ??4.2`, for the writer to mend.
- **Does a promoted section take over the sections after it?** Here it doesn't, since they weren't its contents. It moves past them.

## What must always hold
1. Every reference points to the same section after a change as before it. One whose section is gone never points to another.
2. Apart from heading marks and section numbers, my text is kept byte for byte.
3. A section moves with all of its subsections, and no section is lost or doubled.
4. Nothing is deleted until I've been shown everything that still refers to it.
5. I'm warned when a marked term is used ahead of its definition.
6. The table of old and new numbers tells the truth about the new document.
7. My original file is never changed.
