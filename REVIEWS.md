# Reviews
The ticket in 5adf284 has since dealt with bugs 1 to 3, the check-back with two meanings and the two boxes that print alike. It settled the other questions as things stand.

## 2027-01-09, at f9ba125
Two bugs. Neither sends a respondent to the wrong question, or loses saved work.

### What I tried
All of it was on the built program, in a terminal.
- 3,000 random small surveys with every kind of question and condition, after random moves. A separate reader followed each saved form for every possible respondent. All were asked just what applies, and no check-back was needless.
- A few hundred larger surveys in regular shapes, such as diaries, brand grids, chains and long lists, with up to 5,000 questions. To find spare check-backs, I compared their forms with those of a scratch build whose `usual_effort` was 3,000,000.
- The editors, the walk-through with blanks and going back, undo and redo, pasted lines, and Japanese, Hebrew, emoji, quotes and very long wording.
- Files that were cut short, empty, linked, or replaced or removed while open, unknown fields, odd names, a link or a pipe in the form's place, no terminal, and Ctrl-C just after a change.

### Bug 1: ordinary surveys get check-backs where a simple jump would do
**Input.** A week's travel diary, of 24 questions:
- 1 to 7 are “How did you travel on Monday?” and so on. Each is “tick all that apply”, for everyone, with the boxes Car, Bus, Train, Tram, Bicycle, Taxi, Ferry and Foot. None stands alone.
- Each box in turn then has two questions. “Any trouble by Car?” (Yes, No) is for those who ticked Car on any day, which is seven groups of one condition. “What trouble?” is written, and is for Yes at the question just above. These are 8 to 23.
- 24 is “Any comments?”, for everyone.

**Right answer.** “No” at check H, above question 22, goes to question 24, and question 23 has no check-back. Whoever skips 22 can't have ticked Yes there. SPEC.md and rule 5 in NOTES.md allow a check-back only where a simple jump won't do. The rule's exception is for conditions that would freeze the screen, but the scratch build opens this survey and saves the right form in 0.01 s.

**What it did.** “No” at check H goes to a ninth check-back, which asks people about a question that they were just told to skip:

     22. Any trouble by Foot?
         [ ] Yes
         [ ] No   → Go to question 24

    CHECK I. Look back at your answers.
         Did you tick “Yes” at question 22?
         [ ] Yes  → Go to question 23
         [ ] No   → Go to question 24

It also happens where no question has more than one group:

| Survey | Check-backs | Needed | Scratch build's time |
|-|-|-|-|
| The diary with just the first six boxes, and each “Any trouble” for those who ticked its box on all seven days | 7 | 6 | 0.01 s |
| Six “tick all that apply” questions with 30 brands and a “None” that stands alone, each after the first for any brand at the one before. Then for each brand, a Yes/No question for those who ticked it at all six, and a written one for Yes. Last, one for everyone | 59 | 30 | 0.2 s |
| 230 questions with ten choices and one tick, each after the first for the first nine choices of the one before | 7 | 0 | |

The last is a plain chain with nothing paired up. The tenth choice should always go to the end, but at question 1 it says “Go to check B”.

### Bug 2 (minor): long wording hides the box that's being ticked, and the end of the question
**Input.** An 80 by 24 terminal. Question 1 is a consent paragraph: “Please read this before you answer. ” 30 times and then “Do you agree?”, with Yes and No. Question 2 is for Yes. Select question 2 and press `w`.

**Right answer.** The selected box, “Yes”, is in sight, since Space acts on it. In the walk-through, the whole question can be read.

**What it did.** The list shows just the start of the wording, and no box. Space unticks “Yes” unseen, and only the summary above changes. “Yes” comes into sight only when the selection moves down to “No”. With the sentence 38 times, the walk-through (`t`) cuts the wording off with “…” before “Do you agree?”, and Down, Page Down and End don't show the rest. `v` in the outline does.

### For the owner to decide
I tried each of these, and most are gaps that README.md or NOTES.md names.
- **Should more typed skips be flagged?** “If no, go to 12”, “Go to Q.12”, “Jump to question 12”, “Skip to section B” and “Go to the end” are saved on the form with no flag. A respondent would obey them, so this is the likeliest way left to get a wrong form.
- **Should `s` ask before it replaces a form that isn't this survey's?** Saving from a/v.json and then from b/v.json, in one working folder, replaces the first survey's v.form.txt without a word.
- **Should the designer be told when check-backs may be spare?** Nothing on the screen or the form tells them from the needed ones.
- **Should these look-alike choices be refused?** A Latin “A” and a Cyrillic “А” are accepted, and a check-back then quotes “A”. So are a box labeled “None (tick this by itself)” and a box “None” that stands alone, which print the same but can lead to different places.
- **Is a long chain fast enough?** 1,000 questions with five choices, each depending on the one before, take 25 s to open, with a blank screen. With 700, I finished an edit and closed the terminal a second later, while the screen was still frozen. That edit was in neither the file nor a copy.
- **Should an edit keep a choice whose label from a file is invisible?** Pressing `e` and then Ctrl-S, with nothing typed, deletes it without a word.

## 2027-01-09, second review, at ba27cb6
One new bug, which can send a respondent past a question that's meant for her. The two above are still unfixed.

### What I tried
All of it was on the built program, in a terminal, and mostly where the review above didn't look.
- Reading saved forms by their own opening instructions, with labels of everyday length, and check-backs that join two kinds of condition.
- 300 runs of 400 random keys, clicks, wheel turns, pastes and resizes, down to one cell. None panicked, and undoing everything always gave back the first survey.
- 600 runs stopped by a signal just as their save fell due, and keys held down during one. No change was lost.
- A folder renamed or removed while open, a limit on file size, a hard link, a private file, a byte order mark, a repeated key, the same survey twice in one file, extreme ids, and more odd paths.
- Refusals in small terminals, long trails in the walk-through, and pasted Persian, Thai and Hindi.
- The speed of keys, with 3,000 choices and with household rosters of up to 2,061 questions. None took a tenth of a second on average. Undo keeps a whole survey for each change, so 999 moves among 1,000 questions took 470 MB.

I didn't try a stalled disk, or a user who lacks permission to write.

### Bug 3: the last box's arrow drops below the boxes, where the form tells everyone to obey it
**Input.** Three questions, and then `s`:
1. “Which of these do you use?” is “tick all that apply”, with Library, Pool and “I don't use any of these services”, which stands alone.
2. “How often do you go?” is for any of Library and Pool.
3. “Any comments?” is for everyone.

**Right answer.** Someone who ticks Library and does as the form says is asked 1, 2, 3, as she is in the walk-through (SPEC.md, and rules 1 and 6 in NOTES.md). The arrow is only for the last box, so it mustn't read as the go-to below the boxes.

**What it did.** It saved this, with no warning:

    Answer the questions in order, unless an arrow at your answer, or below its
    boxes, says where to go next. Where there are boxes, tick one, unless the
    question says to tick all that apply.

      1. Which of these do you use?
         Tick all that apply.
         [ ] Library
         [ ] Pool
         [ ] I don't use any of these services (tick this by itself)
             → Go to question 3

      2. How often do you go?

She finds an arrow below the boxes, obeys it, and misses question 2. On that reading nobody answers question 2. No words say whose arrow it is. A real go-to below the boxes is indented four spaces less and says who it's for, but this form has none to compare it with, and the instructions mention neither sign.

It takes only 26 characters in a label that stands alone. With 25, the arrow is beside its box. It also happens:
- with a short last box, “None of these”, if another label has 48 characters, such as “Advice on housing, benefits, debt or immigration”
- at a question with one tick, on a form that has those instructions. With “Yes, whether full time, part time or self-employed” and “No”, the arrow for “No” is below both boxes, and those who tick Yes would skip their follow-up.

### For the owner to decide
I tried each of these. All but the first are gaps that README.md or NOTES.md names, or follow from its rules.
- **Is a check-back clear when a ruled-out box comes before another condition?** For those who didn't tick Car at 1 and ticked Yes at 2, it asks: Did you tick at least one box at question 1 without ticking “Car” there, and “Yes” at question 2? That can be read as without ticking “Yes” too, which picks the opposite people.
- **Should a typed reference to a question be flagged?** “If you said yes at question 3, why?” was saved unchanged after a move had made another question number 3.
- **Should `s` warn of a question that nobody is asked?** Marking a box at question 1 as standing alone left nobody for question 30. The flag was off the screen, and neither the edit's notice nor the save's mentioned it. The form prints the question, and everyone jumps over it.
- **Should quitting say that the saved form is out of date?** After `s`, a move and `q`, the form on disk has the old order, and nothing says so.
- **Should work be harder to lose by one key?** Ctrl-C, which many press to copy, quits at once and drops a half-typed question. `d` and then `q` loses a question for good, since undo ends with the run.
- **Should there be a way to keep wording that only looks like a skip?** “Would you go to question-and-answer sessions?” is flagged, and the form can't be saved until it's reworded.
- **Should an inch mark survive quoting?** The label 32” or more is quoted as “32’ or more”, which is feet.

The ticket in 6879df9 already settled three things that the first review asks about: no other wording counts as a typed skip, Latin and Cyrillic look-alikes are accepted, and spare check-backs aren't announced.
