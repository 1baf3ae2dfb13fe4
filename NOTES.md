# Notes

## Open questions
- Is “Goto question 3” a typed skip? The ticket says that spacing makes no difference, but also that “cargo to Q4” isn't one. Here any number of spaces of any kind will do between the words, but there has to be one.

## Rules that must always hold
1. Following the printed skips asks exactly the questions that apply to that respondent, in order.
2. Every jump goes forward.
3. A question is never above one whose answer decides whether it's asked. A move that would put it there is refused, and the refusal names that question.
4. Moving questions and sections never changes who is asked what, and never loses a question.
5. There's a check-back only where a simple jump won't do. The exception is conditions so tangled that working that out would freeze the screen, such as dozens of groups that pair up the same questions in many ways. Those, and their follow-ups, may get spare check-backs, which break no other rule and aren't announced.
6. The walk-through takes the same path as a respondent with the saved form.
7. My work isn't lost. A change is saved, or I'm told that it wasn't.
8. Adding, editing or deleting one question leaves every other question's conditions as they were.
9. A label that's quoted in a check-back means just one box, and a number or a letter names just one place.
10. No form that's saved has a typed skip in it.
11. A typed skip never stops a survey from opening.
12. Keeping my work never overwrites anyone else's, whether in the survey's file or in another run's copy.

## Other rules
- A respondent ticks exactly one box at a multiple-choice question.
- Only questions have conditions. One key copies those of the question above.
- Someone who skipped a question meets no condition on it.
- A question has a written answer, or at least two choices with labels that print differently. Spacing, invisible characters and how an accent was typed don't make a difference, but capitals and alphabets do. A file with two choices that print alike isn't a valid survey.
- Where a label is quoted, its own “double quotes” become ‘single’ ones. So two labels can't differ in just that.
- A question or a choice can't be deleted while a condition names it. Rewording or reordering choices keeps the conditions on them.
- A question that nobody can be asked is flagged in the outline. It's still numbered and printed, with no go-tos of its own, and everyone jumps over it.
- Questions are numbered straight through the sections. Check-backs have letters: A to Z, then AA.
- A go-to isn't printed where the respondent would get there by reading on, except in a check-back.
- A question moves one row at a time, and changes section by passing a heading. A section changes places with the next section, and can't pass questions that come before the first heading.
- A new heading takes the questions below it, as far as the next heading. Deleting a heading leaves its questions in the section above.
- Typing only invisible characters is the same as typing nothing. A file that has such wording still opens.
- A typed or pasted mark that changes the direction of text is dropped.
- The words of a typed skip end at anything but a Latin letter, so one is found in the middle of Japanese. The digits after “Q” can be of any script.
- The form is 76 columns wide. A word that's wider, or a sentence with no spaces, is broken at the edge.
- Wording is one line, and repeated spaces are dropped, whether it's typed or read from the file. A question number that's typed into the wording isn't renumbered.
- Undo goes back to the start of the run. What's typed or ticked in an editor isn't a change until it's finished.
- The survey's file is made at the first change. A file that isn't a valid survey is reported and left alone, with exit code 1.
- If another program has changed the survey's file, it isn't overwritten. A file counts as unchanged if it has just the bytes that this run last read or wrote there.
- If someone else changes a run's copy of its unsaved work, that's left to them, and the run goes on under the first free name. If the copy is removed while the survey still can't be saved, it's made again.
- A copy is only named, on the screen or at the end, if the latest work could be written to it.
- Saving the form replaces the last one of that name. It isn't updated by later changes until it's saved again.
