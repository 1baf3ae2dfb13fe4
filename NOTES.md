# Notes

## Open questions
- Can a multiple-choice question say "tick all that apply"? The spec doesn't say. Here a respondent ticks exactly one box, since two ticked boxes could give two different go-tos.
- Can a whole section have a condition? The spec gives conditions to questions, so here only questions have them.

## Rules that must always hold
1. Following the printed skips asks exactly the questions that apply to that respondent, in order.
2. Every jump goes forward.
3. A question is never above one whose answer decides whether it's asked. A move that would put it there is refused, and the refusal names that question.
4. Moving questions and sections never changes who is asked what, and never loses a question.
5. There's a check-back only where a simple jump won't do.
6. The walk-through takes the same path as a respondent with the saved form.
7. My work isn't lost. A change is saved, or I'm told that it wasn't.
