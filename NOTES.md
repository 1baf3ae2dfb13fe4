# Notes

## Open questions
- **May rule 16 yield to more than stray arrows and spare check-backs?** The owner said that the rules about older forms yield to nothing else. But the owner's own examples of a check-back with two meanings, and of two boxes that print alike, have no optional question. They ask for new words, and for the file to be reported. A file doesn't say how old it is, so both apply to every survey.

## Rules that must always hold
1. Following the printed skips asks exactly the questions that apply to that respondent, in order, whichever boxes she ticks and whichever optional questions she leaves blank.
2. Every jump goes forward.
3. A question is never above one whose answer decides whether it's asked. A move that would put it there is refused, and the refusal names that question.
4. Moving questions and sections never changes who is asked what, and never loses a question.
5. There's a check-back only where a simple jump won't do. At a “tick all that apply” question, that's a jump from a box that stands alone, or one for all who tick the other boxes. At an optional question, those who leave it blank have a jump of their own. The exception is conditions so tangled that working that out would freeze the screen. Those, and their follow-ups, may get spare check-backs, which break no other rule and aren't announced. README.md gives that limit, and diaries, brand surveys and chains of ordinary sizes are within it.
6. The walk-through takes the same path as a respondent with the saved form.
7. My work isn't lost. A change is saved, or I'm told that it wasn't.
8. Adding, editing or deleting one question leaves every other question's conditions as they were.
9. A label that's quoted in a check-back means just one box, and a number or a letter names just one place.
10. No form that's saved has a typed skip in it.
11. A typed skip never stops a survey from opening.
12. Keeping my work never overwrites anyone else's, whether in the survey's file or in another run's copy.
13. Nobody is sent two ways: no arrow stands beside a box that can be ticked along with another.
14. A survey from before “tick all that apply” still opens, and gives the same form, but for what rules 5 and 18 change.
15. Someone who skipped a question, or left it blank, meets no condition on it, and can tell that from a check-back's words.
16. A survey with no optional question gives the same form as before there were any, but for what rules 5, 18 and 19 change, and provided that no two of its boxes print alike.
17. Marking a question as optional, or taking the mark off, leaves every question's wording, choices and conditions as they were.
18. A box's arrow never stands on a line by itself. It shares one with the last words of its own label.
19. A check-back's words pick just one set of people. Where a group rules a box out and has other conditions, each is a clause with its own verb, and the words say that all must be true.

## Other rules
- A respondent ticks exactly one box at a multiple-choice question, unless it's “tick all that apply”. There she ticks either one box that stands alone, or one or more of the others. She may give no answer only at an optional question.
- Only at a “tick all that apply” question can a box stand alone, and a condition need all of its boxes or rule some out. A box can't be both picked and ruled out. A condition that only rules boxes out is for those who answered without ticking any of them.
- “All” of one box is kept as plain “any”. So it doesn't stop the question from being turned back, and every condition means “any” when a question becomes “tick all that apply”.
- Turning a question back to one tick drops its marks, and so does emptying its choices for a written answer. It's refused while a condition needs two or more of its boxes together, or rules one out, and the refusal names the first question with such a condition.
- All who tick boxes that don't stand alone read on, or take one go-to below the boxes. That go-to says who it's for.
- All who leave an optional question blank read on, or take one go-to below it that says it's for them. At a written answer they go the same way as those who answer, and the go-to says that it's for both. The opening instructions mention these go-tos only on a form that has one.
- A question stays optional when it's reworded or moved, or its choices or its kind change. A new one isn't optional.
- Only questions have conditions. One key copies those of the question above.
- A question has a written answer, or at least two choices with labels that print differently. Spacing, invisible characters and how an accent was typed don't make a difference, but capitals and alphabets do. The “(tick this by itself)” of a box that stands alone counts as part of what it prints, but doesn't excuse two with the same label. A file with two choices that print alike isn't a valid survey.
- Where a label is quoted, its own “double quotes” become ‘single’ ones. So two labels can't differ in just that.
- A question or a choice can't be deleted while a condition names it, even just to rule it out. Rewording or reordering choices keeps the conditions on them.
- If a check-back lists one group's conditions as clauses, it lists those of its other groups too. The outline and the `w` screen join such clauses with “and who also ticked”. The walk-through shows the paper's list for such a check-back, and for one in which another group follows a box that's ruled out.
- A question that nobody can be asked is flagged in the outline. It's still numbered and printed, with no go-tos of its own, and everyone jumps over it.
- Questions are numbered straight through the sections. Check-backs have letters: A to Z, then AA.
- A go-to isn't printed where the respondent would get there by reading on, except in a check-back, and at a question that has a go-to below its boxes. There everyone is told where to go, so that nobody has to read on past it.
- A question moves one row at a time, and changes section by passing a heading. A section changes places with the next section, and can't pass questions that come before the first heading.
- A new heading takes the questions below it, as far as the next heading. Deleting a heading leaves its questions in the section above.
- Typing only invisible characters is the same as typing nothing. A file that has such wording still opens.
- A typed or pasted mark that changes the direction of text is dropped.
- The words of a typed skip need at least one space between them, so “Goto question 3” isn't one. They end at anything but a Latin letter, so one is found in the middle of Japanese. The digits after “Q” can be of any script.
- The form is 76 columns wide. A word that's wider, or a sentence with no spaces, is broken at the edge.
- A question's arrows line up after its widest label. One that has no room there comes right after its own label, whose last words move down a line with it if they have to. A last word that's too wide to share a line with the arrow is broken.
- Wording is one line, and repeated spaces are dropped, whether it's typed or read from the file. A question number that's typed into the wording isn't renumbered.
- In the walk-through, going on from a “tick all that apply” question needs a tick. Ticking a box that stands alone clears the rest, and ticking any other clears it. Going back restores the ticks, unless the question was left blank, which drops them. Only its own key leaves a question blank, and Enter never does.
- The selected box is always in sight. In `w`, a question's wording is cut short to make room for it. In the walk-through, the wording scrolls above the boxes, and a selected label that's too tall for them follows it there.
- Undo goes back to the start of the run. What's typed or ticked in an editor isn't a change until it's finished.
- The survey's file is made at the first change. A file that isn't a valid survey is reported and left alone, with exit code 1.
- If another program has changed the survey's file, it isn't overwritten. A file counts as unchanged if it has just the bytes that this run last read or wrote there.
- If someone else changes a run's copy of its unsaved work, that's left to them, and the run goes on under the first free name. If the copy is removed while the survey still can't be saved, it's made again.
- A copy is only named, on the screen or at the end, if the latest work could be written to it.
- Saving the form replaces the last one of that name. It isn't updated by later changes until it's saved again.
