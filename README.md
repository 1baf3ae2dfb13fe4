# Questionnaire Skip Builder
An outline of a paper survey, in the terminal. You say who should answer each question, in terms of earlier multiple-choice answers, and then rearrange questions and sections as you like. After every change the program rewrites the go-to instructions, and adds a check-back step where a simple jump won't do.

    stet build
    cp examples/travel.json tmp/
    cd tmp && ./main travel.json

Name a file that doesn't exist to start a new survey. Changes are saved in it as you make them. `s` saves the numbered form in the working folder, here as travel.form.txt:

      5. How do you usually get there?
         [ ] Car           → Go to question 7
         [ ] Bus or train
         [ ] Bicycle
         [ ] On foot

    CHECK A. Look back at your answers.
         Did you tick “Yes” at question 1, and “Bus or train” or “Bicycle” or
         “On foot” at question 5?
         [ ] Yes  → Go to question 6
         [ ] No   → Go to question 7

      6. Why do you leave the car at home?

## Keys
Each screen lists its own keys at the bottom. These are the outline's.

| Key | What it does |
|-|-|
| ↑ ↓ | Selects the title, a section or a question |
| `[` `]`, or Shift-↑ Shift-↓ | Moves the question, or the whole section, up or down |
| `a`, `n` | Adds a question, or begins a new section, below the selected row |
| `e` or Enter, `d` | Edits it, or deletes it |
| `w` | Chooses who answers the question |
| `v` | Shows all of a question that's too long for the outline |
| `u`, `r` | Undoes and redoes |
| `t` | Tries the form as an invented respondent |
| `p`, `s` | Previews the numbered form, and saves it |
| `q` | Quits |

After `w`, tick the earlier answers that lead to the question. A respondent needs one of your ticks at each question where you made any, as in "Yes at 1, and Bus or Bicycle at 5". To ask other people as well, add another group. Someone in any group is asked.

In the walk-through, Page Up and Page Down scroll a question that's too long for the screen.

## Tick all that apply
While you edit a question, Ctrl-T makes it “tick all that apply”, or turns it back. Ctrl-O marks the choice that you're on as standing alone, or unmarks it. A respondent ticks either one box that stands alone, or one or more of the others.

      1. How do you travel?
         Tick all that apply.
         [ ] Car
         [ ] Bus
         [ ] None of these (tick this by itself)  → Go to question 2
         If you ticked any of the other boxes (not “None of these”):
         → Go to question 3

Only a box that stands alone can have an arrow, which is always beside its last words. All who tick the others read on, or take one go-to below the boxes, and check-backs part them after that.

At such a question, `w` has two more keys. `m` switches between any and all of the boxes that you pick, and `r` rules a box out. These are the words that a check-back uses:

| You choose | Did you tick … |
|-|-|
| Any of Car and Bus | any of “Car” or “Bus” at question 1? |
| All of Car and Bus | all of “Car” and “Bus” at question 1? |
| Car, with Bus ruled out | “Car” at question 1 but not “Bus” there? |
| Just Car ruled out | at least one box at question 1 without ticking “Car” there? |
| Just Car and Bus ruled out | at least one box at question 1 but none of “Car” or “Bus” there? |

If a group rules a box out and has other conditions, each gets a line of its own:

    CHECK A. Look back at your answers.
         Are all of these true?
         - You ticked “Car” at question 1 but not “Bus” there.
         - You ticked “Yes” at question 2.

Turning a question back drops its marks. It's refused while a condition needs several of its boxes together, or rules one out. In the walk-through, Space ticks or unticks a box, and Enter goes on.

## Optional questions
While you add or edit a question, Ctrl-P makes it optional, or takes the mark off. In the walk-through, `b` leaves an optional question blank.

Someone who leaves a question blank meets no condition on it, just as if she had skipped it. So if it decides other questions, she may need a go-to of her own:

      1. Do you have a job?
         You may leave this blank.
         [ ] Yes  → Go to question 2
         [ ] No   → Go to question 3
         If you left this question blank:
         → Go to question 4

The opening instructions then tell her to look for one. Below an optional written answer, a go-to begins “Whether or not you answered”.

## Spare check-backs
There's a check-back only where a jump won't do, unless working that out would freeze the screen. Each combination of two sets of respondents may take 2,000 steps, and a survey has 300,000 more to draw on, which is about a tenth of a second. If those run out, the program may try once more in another order, and keeps the better form.

That's enough for a diary of 31 days with 30 boxes, ten stages of 30 brands, or a chain of 1,000 questions. It may not be enough for:

- several dozen groups that pair up the same questions in many ways, such as 80 groups over 60 questions
- a question for those who answered any of many follow-ups, where each of those spans many questions. Eight follow-ups across 7 days are within the limit. Twenty aren't, and nor are twelve across 14 days.
- a chain of well over 1,000 questions, which can also take half a minute

Such a question, and its follow-ups, may get a check-back that isn't needed. That happens sooner if another tangled question has used up the spare steps. The check-back isn't announced, and everyone is still asked just what applies to her.

## Typed skips
A skip that you type into the title, a heading, a question or a label isn't rewritten when questions move. It can stay as a reminder while you say who answers what with `w`, and its row is flagged in the outline. But `s` is refused while any is left, even in a question that nobody is asked, and an earlier saved form stays as it was. A typed skip is either of these:

- an arrow, such as “→”, “->” or “=>”, and then “go to”
- the words “go to” or “skip to”, and then the word “question” or “questions”, or “Q” and a number in digits, as in “Q12” or “Q 12”

Capitals, extra spaces and invisible characters make no difference. **Nothing else counts.** “Jump to question 12”, “go to 12” and “goto Q12” are printed as you typed them, and never renumbered.

## If the survey can't be saved
The top of the screen says why, and the save is tried again. Meanwhile your work is kept in a copy in the working folder, here travel.unsaved.json, which opens like any survey. If that name is taken, it's the first that's free of travel.2.unsaved.json, travel.3.unsaved.json and so on. A run keeps updating its one copy, and the screen names it. Once a save works, the warning goes, and the copy is left there.

If the survey still can't be saved at the end, the last message names the copy, and the exit code is 1. If the copy can't be written either, the survey is printed. A save that doesn't answer at all, as on a stalled disk, holds up both the screen and the copy.

## What's proved
These hold for every survey, whenever the code returns. They cover every respondent who keeps to the form's rules: she ticks one box, or several where it says to tick all that apply, and leaves only optional questions blank.

The proofs are about the survey and its go-tos. How keys turn into edits, and the words on the screen and on paper, are only tested. That includes what a check-back asks and what a refusal says.

- **The skips.** A respondent who obeys the go-tos, answers each check-back correctly and otherwise reads on is asked exactly the questions that apply to her, in order, and reaches the end (src/reading.stet). Every jump goes forward. No two questions or check-backs share a number or a letter, and nobody is asked a question that's flagged as never asked. That every check-back is needed isn't proved, and some aren't (see “Spare check-backs”).
- **Nobody is sent two ways.** A box that can be ticked along with another never has an arrow. Nobody has to read on past a go-to that's meant for other people, such as the one for those who left the question blank, since she's given her own.
- **Typed skips.** The form is never saved while the title, a heading, a question or a label is found to have a typed skip. Otherwise the save is always tried. Finding typed skips is only tested.
- **Who a question applies to.** A question with no groups is for everyone. Otherwise it's for those who meet every condition in at least one group. To meet a condition, she must have answered its question and ticked no box that it rules out. If it picks boxes, she must have ticked one of them, or all if it says so (src/meaning.stet). The answers above a question always settle whether it applies.
- **The order.** No question is ever above one whose answer decides whether it's asked. No condition names a choice that doesn't exist. At a question with one tick, no condition needs several boxes or rules one out. No edit and no file can get past these rules.
- **Moves.** A move takes a question past exactly one row, or a section past exactly one section (src/moving.stet). It loses nothing, and changes nobody's conditions. It's refused only if there's no such row or section to pass, or if it would lift a question above one that decides whether it's asked. The refusal then blames two questions that it would have put out of order.
- **Other edits.** Adding, replacing or deleting a question or a heading leaves every other question and heading as it was. An edit or a move that's refused changes nothing. Which edits are accepted is only tested, and so is changing the survey's title.
- **Other people's work.** Before the survey's file or a copy is replaced, it's read again, and it's left alone unless it holds what this run counts as its own. Keeping track of what's its own is only tested. The form has no such protection: `s` replaces an earlier form of that name, even one from another survey or one edited by hand.

## What's checked at run time
On every edit and when a file is read, a question is refused if two of its choices would print alike, as boxes or where they're quoted. Recognizing those is only tested, and it can't tell that letters of different alphabets look alike, such as a Latin and a Cyrillic “a”.

## What's only tested
- The text on paper, including the wording of check-backs. Tests read it as a respondent would, for every respondent of two thousand small surveys and of two thousand more with awkward wording, and for a hundred respondents each of two surveys with a thousand questions. Half of each kind are drawn with “tick all that apply” questions. Half as many again have optional questions, and respondents who leave them blank.
- That surveys from before those questions, and those with no optional question, give the same forms as they did, and are saved with the same fields.
- The go-tos on the outline screen, and the walk-through. Tests read those screens too, and compare each path with the paper's.
- That any wording fits the page, with each box's arrow beside the last words of its label.
- That all of a long question can be seen on the screen, and that the selected box stays in sight. Those tests use terminals of at least 50 by 20.
- That there's a check-back only where a jump won't do, and that a question which nobody can be asked gets flagged. Tests try every respondent of small surveys, and count the check-backs of diaries, brand surveys, chains and branches of many sizes. Very tangled conditions are an exception.
- What's taken for a typed skip, its flag in the outline, and that a file which has one opens.
- The wording of refusals, with the numbers of the questions that they name.
- The editors, including changing a question's kind or marking it as optional, and undo and redo. After each of many random keys, a test checks that only what the key was for has changed.
- Reading and saving files and copies, including links, disk faults, a power cut, a closed terminal and several runs that save at once.
- That the program doesn't panic or hang. A change takes about half a second in a chain of 1,000 questions that each depend on the one before, and about a second in a survey with dozens of very tangled questions.
