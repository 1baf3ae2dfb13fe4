# Notes

## Rules that must always hold
1. Following the printed skips asks exactly the questions that apply to that respondent, in order, whichever boxes she ticks and whichever optional questions she leaves blank.
2. Every jump goes forward.
3. A question is never above one whose answer decides whether it's asked. A move that would put it there is refused, and the refusal names that question.
4. A change does only what it's for. A move never loses a question, or changes who is asked what. Adding, editing or deleting a question leaves every other question's conditions as they were. Marking one as optional, or taking the mark off, changes no wording, choice or condition.
5. There's a check-back only where a simple jump won't do. At a “tick all that apply” question, that's a jump from a box that stands alone, or one for all who tick the other boxes. At an optional question, those who leave it blank have a jump of their own. The exception is conditions so tangled that working that out would freeze the screen, and README.md gives that limit.
6. The walk-through takes the same path as a respondent with the saved form.
7. Nobody's work is lost. A change is saved, or the designer is told that it wasn't. Keeping her work never overwrites anyone else's, whether in the survey's file or in another run's copy.
8. A check-back's words pick just one set of people. A label that's quoted means just one box, and a number or a letter names just one place. Where a group rules a box out and has other conditions, each is a clause with its own verb, and the words say that all must be true.
9. Someone who skipped a question, or left it blank, meets no condition on it, and can tell that from a check-back's words.
10. Nobody is sent two ways. No arrow stands beside a box that can be ticked along with another. A box's arrow never stands on a line by itself, but shares one with the last words of its own label.
11. No form that's saved has a typed skip in it, but a typed skip never stops a survey from opening.
12. Older files still open, unless two of a question's choices print alike. That's refused in every survey.

## Other rules
### Questions and conditions
- A question has a written answer, or at least two choices with labels that print differently. Spacing, invisible characters and how an accent was typed don't make a difference, but capitals do. The “(tick this by itself)” of a box that stands alone counts as part of what it prints, but doesn't excuse two with the same label.
- Only a “tick all that apply” question has boxes that stand alone. Emptying its choices for a written answer turns it back, as Ctrl-T does. If turning it back is refused, the refusal names the first question whose condition is in the way.
- Only questions have conditions. In `w`, one key copies those of the question above.
- A box can't be both picked and ruled out.
- “All” of one box is kept as plain “any”. So it doesn't stop the question from being turned back, and every condition means “any” when a question becomes “tick all that apply”.
- A question or a choice can't be deleted while a condition names it, even just to rule it out. Rewording or reordering choices keeps the conditions on them.
- A new question isn't optional. One that is stays so when it's reworded or moved, or its choices or its kind change.

### Wording
- Wording is one line, and repeated spaces are dropped, whether it's typed or read from the file. A question number that's typed into the wording isn't renumbered.
- Typing only invisible characters is the same as typing nothing. A file that has such wording still opens.
- A typed or pasted mark that changes the direction of text is dropped.
- The words of a typed skip need at least one space between them, so “Goto question 3” isn't one. They end at anything but a Latin letter, so one is found in the middle of Japanese. The digits after “Q” can be of any script.

### The outline
- A question changes section by passing a heading. A section can't pass questions that come before the first heading.
- A new heading takes the questions below it, as far as the next heading. Deleting a heading leaves its questions in the section above.
- Undo goes back to the start of the run. What's typed or ticked in an editor isn't a change until it's finished.
- Where a check-back would list a group's conditions as clauses, the outline and the `w` screen join them with “and who also ticked”.
- In `w`, a question's wording is cut short if that's needed to keep the selected box in sight.

### The form
- Questions are numbered straight through the sections. Check-backs have letters: A to Z, then AA.
- A question that nobody can be asked is still numbered and printed, with no go-tos of its own, and everyone jumps over it.
- A go-to isn't printed where the respondent would get there by reading on, except in a check-back, and at a question that has a go-to below its boxes. There everyone is told where to go, so that nobody has to read on past it.
- A go-to below the boxes says who it's for. The opening instructions mention go-tos for those who leave a question blank only on a form that has one.
- If a check-back lists one group's conditions as clauses, it lists those of its other groups too.
- Where a label is quoted, its own “double quotes” become ‘single’ ones. So two labels can't differ in just that.
- The form is 76 columns wide. A word that's wider, or a sentence with no spaces, is broken at the edge.
- A question's arrows line up after its widest label. One that has no room there comes right after its own label, whose last words move down a line with it if they have to. A last word that's too wide to share a line with the arrow is broken.

### The walk-through
- Going on from a “tick all that apply” question needs a tick. Ticking a box that stands alone clears the rest, and ticking any other clears it. Going back restores the ticks, unless the question was left blank, which drops them. Enter never leaves a question blank.
- A check-back is put in one sentence. But it's listed as on paper if it has clauses there, or if another group follows a box that's ruled out.
- The selected box is always in sight. The wording scrolls above the boxes, and a selected label that's too tall for them follows it there.

### Files
- The survey's file is made at the first change. A file that isn't a valid survey is reported and left alone, with exit code 1.
- A file counts as unchanged by others if it has just the bytes that this run last read or wrote there.
- If someone else changes a run's copy of its unsaved work, that's left to them, and the run goes on under the first free name. If the copy is removed while the survey still can't be saved, it's made again.
- A copy is only named, on the screen or at the end, if the latest work could be written to it.
- A saved form isn't updated by later changes until it's saved again.
