# Questionnaire Skip Builder
This terminal program helps you design a paper survey. Such a survey is full of *go-tos*, like “If no, go to question 12”, and moving one question can break several of them. Here you don't write them. You say who should answer each question, in terms of earlier multiple-choice answers, and then rearrange questions and sections as you like. After every change the program works out the go-tos again, so that each question still reaches the people it was meant for.

Sometimes a simple go-to won't do, because who should go where depends on an answer further up the form. The program then adds a *check-back*. That's a lettered step that asks the respondent to look back at her earlier answers, and sends her on accordingly.

## Make a first survey
Build the program, and give it the name of a file to keep the survey in. A file that doesn't exist yet starts a new survey.

    stet build
    cd tmp
    ./main cars.json

Then press these keys, and type the words that are in quotes.

1. To name the survey, press `e` and Ctrl-U, type “Cars”, and press Enter.
2. To add a question with choices, press `a`. Type “Do you own a car?”, “Yes” and “No”, with Enter after each. Press Enter once more to finish.
3. To add one with a written answer, press `a`, type “Which make is it?”, and press Enter twice.
4. To ask that only of car owners, press `w`, then Space to tick “Yes”, and then Enter.
5. To add a question for everyone, press `a`, type “How old are you?”, and press Enter twice. The outline shows that “No” at question 1 now goes to question 3.
6. Press `[` to move the new question up. It now comes between the other two, so the program replaces the go-to with a check-back.
7. Press `s` to save the numbered form, and `q` to quit.

The survey is saved in cars.json as you change it. The form is saved in the working folder, as cars.form.txt:

    Cars
    ====

    Answer the questions in order, unless an arrow at your answer says where to
    go next. Where there are boxes, tick just one.

      1. Do you own a car?
         [ ] Yes
         [ ] No

      2. How old are you?

         _______________________________________________________________________

    CHECK A. Look back at your answers.
         Did you tick “Yes” at question 1?
         [ ] Yes  → Go to question 3
         [ ] No   → Go to the end

      3. Which make is it?

         _______________________________________________________________________

    This is the end. Thank you.

There's a longer survey in examples/travel.json. Open a copy of it, since your changes are saved as you make them.

## Keys
The main screen is an outline of the survey, and these are its keys. Every other screen lists its own at the bottom.

| Key | What it does |
|-|-|
| ↑ ↓ | Selects the title, a section or a question |
| `[` `]`, or Shift-↑ Shift-↓ | Moves the question, or the whole section, up or down |
| `a`, `n` | Adds a question, or begins a new section, below the selected row |
| `e` or Enter, `d` | Edits it, or deletes it |
| `w` | Chooses who answers the question |
| `v` | Shows all of a question that's too long for the outline |
| `u`, `r` | Undoes and redoes |
| `t` | Starts the walk-through, in which you try the form as an invented respondent |
| `p`, `s` | Previews the numbered form, and saves it |
| `q` | Quits |

After `w`, tick the earlier answers that lead to the question. Your ticks at one question make a *condition*, which a respondent meets by giving any of those answers. The conditions together make a *group*, and she has to meet all of them, as in “Yes at 1, and Bus or Bicycle at 5”. To ask other people as well, add another group. Someone in any group is asked.

A question can't be moved above one whose answer decides whether it's asked. The program refuses, and names that question.

In the walk-through, Page Up and Page Down scroll a question that's too long for the screen.

## Tick all that apply
While you edit a question, Ctrl-T makes it “tick all that apply”, or turns it back. Ctrl-O marks the choice that you're on as standing alone, or unmarks it. A respondent ticks either one box that stands alone, or one or more of the others.

      1. How do you travel?
         Tick all that apply.
         [ ] Car
         [ ] Bus
         [ ] None of these (tick this by itself)  → Go to question 2
         If you ticked any of the other boxes (not “None of these”):
         → Go to question 3

Only a box that stands alone can have an arrow, which is always beside its last words. All who tick the others read on, or take one go-to below the boxes, and check-backs part them after that.

At such a question, `w` has two more keys. `m` switches between any and all of the boxes that you pick, and `r` rules a box out. These are the words that a check-back uses:

| You choose | Did you tick … |
|-|-|
| Any of Car and Bus | any of “Car” or “Bus” at question 1? |
| All of Car and Bus | all of “Car” and “Bus” at question 1? |
| Car, with Bus ruled out | “Car” at question 1 but not “Bus” there? |
| Just Car ruled out | at least one box at question 1 without ticking “Car” there? |
| Just Car and Bus ruled out | at least one box at question 1 but none of “Car” or “Bus” there? |

If a group rules a box out and has other conditions, each gets a line of its own:

    CHECK A. Look back at your answers.
         Are all of these true?
         - You ticked “Car” at question 1 but not “Bus” there.
         - You ticked “Yes” at question 2.

Turning a question back drops its marks. It's refused while a condition needs several of its boxes together, or rules one out. In the walk-through, Space ticks or unticks a box, and Enter goes on.

## Optional questions
While you add or edit a question, Ctrl-P makes it optional, or takes the mark off. In the walk-through, `b` leaves an optional question blank.

Someone who leaves a question blank meets no condition on it, just as if she had skipped it. So if it decides other questions, she may need a go-to of her own:

      1. Do you have a job?
         You may leave this blank.
         [ ] Yes  → Go to question 2
         [ ] No   → Go to question 3
         If you left this question blank:
         → Go to question 4

The opening instructions then tell her to look for one. Below an optional written answer, a go-to begins “Whether or not you answered”.

## Spare check-backs
The form has a check-back only where a simple go-to won't do, unless working that out would freeze the screen. The program works it out by combining sets of possible respondents. Each combination of two sets may take 2,000 steps, and a survey has 300,000 more to draw on, which is about a tenth of a second. If those run out, the program may try once more in another order, and keeps the better form.

That's enough for a diary of 31 days with 30 boxes, ten stages of 30 brands, or a chain of 1,000 questions. It may not be enough for:

- several dozen groups that pair up the same questions in many ways, such as 80 groups over 60 questions
- a question for those who answered any of many follow-ups, where each of those spans many questions. Eight follow-ups across 7 days are within the limit. Twenty aren't, and nor are twelve across 14 days.
- a chain of well over 1,000 questions, which can also take half a minute

Such a question, and its follow-ups, may get a check-back that isn't needed. That happens sooner if another tangled question has used up the spare steps. The check-back isn't announced, and everyone is still asked just what applies to her.

## Typed skips
A *typed skip* is a go-to that you type into the title, a heading, a question or a label. It isn't rewritten when questions move. It can stay as a reminder while you say who answers what with `w`, and its row is flagged in the outline. But `s` is refused while any is left, even in a question that nobody is asked, and an earlier saved form stays as it was. The program recognizes two kinds:

- an arrow, such as “→”, “->” or “=>”, and then “go to”
- the words “go to” or “skip to”, and then the word “question” or “questions”, or “Q” and a number in digits, as in “Q12” or “Q 12”

Capitals, extra spaces and invisible characters make no difference. **Nothing else counts.** “Jump to question 12”, “go to 12” and “goto Q12” are printed as you typed them, and never renumbered.

## If the survey can't be saved
The top of the screen says why, and the save is tried again. Meanwhile your work is kept in a copy in the working folder, which opens like any survey. For cars.json, that's cars.unsaved.json. If that name is taken, it's the first that's free of cars.2.unsaved.json, cars.3.unsaved.json and so on. A run keeps updating its one copy, and the screen names it. Once a save works, the warning goes, and the copy is left there.

If the survey still can't be saved at the end, the last message names the copy, and the exit code is 1. If the copy can't be written either, the survey is printed. A save that doesn't answer at all, as on a stalled disk, holds up both the screen and the copy.

## What's proved
The compiler proves these rules for every survey, provided that the code doesn't panic or hang. They cover every respondent who keeps to the form's rules: she ticks one box, or several where it says to tick all that apply, and leaves only optional questions blank.

The proofs are about the survey and its go-tos. How keys turn into edits, and the words on the screen and on paper, are only tested. That includes what a check-back asks and what a refusal says.

- **The skips.** A respondent who obeys the go-tos, answers each check-back correctly and otherwise reads on is asked exactly the questions that apply to her, in order, and reaches the end (src/reading.stet). Every jump goes forward. No two questions or check-backs share a number or a letter, and nobody is asked a question that's flagged as never asked. That every check-back is needed isn't proved, and some aren't (see “Spare check-backs”).
- **Nobody is sent two ways.** A box that can be ticked along with another never has an arrow. Nobody has to read on past a go-to that's meant for other people, such as the one for those who left the question blank, since she's given her own.
- **Typed skips.** The form is never saved while the title, a heading, a question or a label is found to have a typed skip. Otherwise the save is always tried. Finding typed skips is only tested.
- **Who a question applies to.** A question with no groups is for everyone. Otherwise it's for those who meet every condition in at least one group. To meet a condition, she must have answered its question and ticked no box that it rules out. If it picks boxes, she must have ticked one of them, or all if it says so (src/meaning.stet). The answers above a question always settle whether it applies.
- **The order.** No question is ever above one whose answer decides whether it's asked. No condition names a choice that doesn't exist. At a question with one tick, no condition needs several boxes or rules one out. No edit and no file can get past these rules.
- **Moves.** A move takes a question past exactly one row, or a section past exactly one section (src/moving.stet). It loses nothing, and changes nobody's conditions. It's refused only if there's no such row or section to pass, or if it would lift a question above one that decides whether it's asked. The refusal then blames two questions that it would have put out of order.
- **Other edits.** Adding, replacing or deleting a question or a heading leaves every other question and heading as it was. An edit or a move that's refused changes nothing. Which edits are accepted is only tested, and so is changing the survey's title.
- **Other people's work.** Before the survey's file or a copy is replaced, it's read again, and it's left alone unless it holds what this run counts as its own. Keeping track of what's its own is only tested. The form has no such protection: `s` replaces an earlier form of that name, even one from another survey or one edited by hand.

## What's checked at run time
On every edit and when a file is read, a question is refused if two of its choices would print alike, as boxes or where they're quoted. Recognizing those is only tested, and it can't tell that letters of different alphabets look alike, such as a Latin and a Cyrillic “a”.

## What's only tested
- **The text on paper.** Tests read it as a respondent would, including the wording of check-backs. They try every respondent of two thousand small surveys, and of two thousand more with awkward wording. Half of each kind are drawn with “tick all that apply” questions. Another thousand of each kind have optional questions, and respondents who leave them blank. A hundred respondents each go through several surveys with a thousand questions.
- **Forms and files stay the same.** Tests pin the forms of about twelve hundred sample surveys and the saved files of a hundred, none of which has an optional question.
- **The go-tos on the screen.** Tests read the outline and the walk-through, and compare each path with the paper's.
- **The page.** Any wording fits its width, with each box's arrow beside the last words of its label.
- **Long questions.** All of one can be seen on the screen, and the selected box stays in sight. Those tests use terminals of at least 50 by 20.
- **Every check-back is needed,** unless the conditions are very tangled, and a question that nobody can be asked is flagged in the outline. Tests try every respondent of small surveys, and count the check-backs of diaries, brand surveys, chains and branches of many sizes.
- **Finding typed skips.** Tests cover what's taken for one, its flag in the outline, and that a file which has one opens.
- **Refusals.** Tests check their wording, and the numbers of the questions that they name.
- **The editors.** Tests cover undo and redo, changing a question's kind and marking it as optional. After each of many random keys, a test checks that only what the key was for has changed.
- **Files and copies.** Reading and saving them is tested with links, disk faults, a power cut, a closed terminal and several runs that save at once.
- **The program doesn't panic or hang.** A change takes about half a second in a chain of 1,000 questions that each depend on the one before, and about a second in a survey with dozens of very tangled questions.

To run the proofs and the tests, use `stet prove --thorough` and `stet test --thorough --scripts`. NOTES.md has the program's finer rules, and AGENTS.md says where things are in the code.
