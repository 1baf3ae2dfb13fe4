# Questionnaire Skip Builder
An outline of a paper survey, in the terminal. You say who should answer each question, in terms of earlier multiple-choice answers, and then rearrange questions and sections as you like. After every change the program rewrites the go-to instructions, and adds a check-back step where a simple jump won't do.

    stet build
    cp examples/travel.json tmp/
    cd tmp && ./main travel.json

Name a file that doesn't exist to start a new survey. Changes are saved in it as you make them. `s` saves the numbered form in the working folder, here as travel.form.txt:

      5. How do you usually get there?
         [ ] Car           → Go to question 7
         [ ] Bus or train
         [ ] Bicycle
         [ ] On foot

    CHECK A. Look back at your answers.
         Did you tick “Yes” at question 1, and “Bus or train” or “Bicycle” or
         “On foot” at question 5?
         [ ] Yes  → Go to question 6
         [ ] No   → Go to question 7

      6. Why do you leave the car at home?

## Keys
Each screen lists its own keys at the bottom. These are the outline's.

| Key | What it does |
|-|-|
| ↑ ↓ | Selects the title, a section or a question |
| `[` `]`, or Shift-↑ Shift-↓ | Moves the question, or the whole section, up or down |
| `a`, `n` | Adds a question, or begins a new section, below the selected row |
| `e` or Enter, `d` | Edits it, or deletes it |
| `w` | Chooses who answers the question |
| `u`, `r` | Undoes and redoes |
| `t` | Tries the form as an invented respondent |
| `p`, `s` | Previews the numbered form, and saves it |
| `q` | Quits |

After `w`, tick the earlier answers that lead to the question. A respondent needs one of your ticks at each question where you made any, as in "Yes at 1, and Bus or Bicycle at 5". To ask other people as well, add another group. Someone in any group is asked.

## What's proved
- For every survey and every respondent, following the derived go-tos and check-backs asks exactly the questions that apply, in order, and reaches the end. src/following.stet says this precisely. What "applies" means is one short function in src/survey.stet, which is only tested.
- Every derived jump goes forward.
- No survey has a question above one whose answer decides whether it's asked. That's checked on every edit and when a file is read, and the check is proved to miss nothing. When it refuses a move, the question that it blames does decide the other.
- A move loses no question or heading, and changes nobody's conditions.

## What's only tested
- Putting the skips into words and numbers, on paper and on the screen. Tests read the printed text as a respondent would, for every respondent of a thousand small surveys, and for a hundred respondents of a survey with a thousand questions.
- That there's a check-back only where a jump won't do, that other moves aren't refused, and the wording of refusals.
- The walk-through, the screens, undo, reading and saving files, and that the program doesn't panic or hang.
