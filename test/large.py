#!/usr/bin/env python3
"""Moves a section of a large survey in the built program, $PROGRAM, and saves the form. Then sends
random respondents through the saved text, and checks that each is asked just what applies."""
import fcntl
import json
import os
import pty
import random
import re
import struct
import subprocess
import termios
import time

QUESTIONS = 1000
LABELS = ["Red", "Green", "Blue", "Gold", "Grey"]
rng = random.Random(1)


def random_group(deciders):
    # Most conditions are on a recent question, and the rest on any.
    named = {rng.choice(deciders[-8:] if rng.random() < 0.7 else deciders) for _ in range(rng.choice([1, 1, 2]))}
    return {"conditions": [{"question": id, "choices": rng.sample(range(count), rng.randint(1, count - 1))}
                           for id, count in sorted(named)]}


def random_questions():
    questions, deciders = [], []
    for id in range(QUESTIONS):
        count = rng.choice([0, 2, 2, 3, 5])
        groups = rng.choice([0, 0, 1, 1, 1, 2]) if deciders else 0
        questions.append({
            "id": id,
            "wording": f"Topic {id}?",
            "choices": [{"id": at, "label": LABELS[at]} for at in range(count)],
            "audience": [random_group(deciders) for _ in range(groups)],
        })
        if count:
            deciders.append((id, count))
    return questions


def run_program(keys):
    keyboard, terminal = pty.openpty()
    fcntl.ioctl(terminal, termios.TIOCSWINSZ, struct.pack("4H", 24, 80, 0, 0))
    program = subprocess.Popen([os.environ["PROGRAM"], "large.json"], stdin=terminal, stdout=terminal)
    os.close(terminal)
    screen = b""
    while b"Outline" not in screen:
        screen += os.read(keyboard, 4096)
    os.write(keyboard, keys)
    try:
        while os.read(keyboard, 4096):
            pass
    except OSError:
        pass  # On Linux, this is how a read says that the program has closed the terminal.
    assert program.wait() == 0


def read_form():
    """Returns each question and check-back, by the name that a go-to would give it."""
    steps = {}
    with open("large.form.txt", encoding="utf-8") as file:
        text = file.read()
    for block in re.split(r"^(?= {0,3}\d+\. |CHECK |This is the end)", text, flags=re.M)[1:]:
        first = block.split(".")[0].strip()
        name = f"question {first}" if first.isdigit() else first.replace("CHECK", "check")
        steps[name.replace("This is the end", "the end")] = block
    return steps


def looks_back(block, ticked):
    words = " ".join(block.split("[ ]")[0].split())
    groups = [re.findall(r"((?:“\w+”(?: or )?)+) at question (\d+)", group) for group in words.split("- You")]
    return any(group and all(f"“{ticked.get(number)}”" in labels for labels, number in group) for group in groups)


def follow(steps, labels):
    names, at, ticked, asked = list(steps), 0, {}, []
    while names[at] != "the end":
        block = steps[names[at]]
        if names[at].startswith("check"):
            label = "Yes" if looks_back(block, ticked) else "No"
        else:
            asked.append(int(re.search(r"Topic (\d+)", block)[1]))
            label = ticked[names[at].split()[1]] = labels[asked[-1]]
        go_to = re.search(rf"\[ \] {label} +→ Go to (.*)" if label else "→ Go to (.*)", block)
        at = names.index(go_to[1], at + 1) if go_to else at + 1
    return asked


def applicable(questions, picks):
    ticks = {}
    for question in questions:
        groups = [group["conditions"] for group in question["audience"]]
        if not groups or any(all(ticks.get(c["question"]) in c["choices"] for c in group) for group in groups):
            ticks[question["id"]] = picks[question["id"]]
    return list(ticks)


questions = random_questions()
last = {"id": QUESTIONS, "wording": f"Topic {QUESTIONS}?", "choices": [], "audience": []}
items = [{"heading": "Main"}] + [{"question": q} for q in questions] + [{"heading": "Last"}, {"question": last}]
with open("large.json", "w") as file:
    json.dump({"title": "Large", "items": items}, file)

# Select the first section, move it down, and save the form.
started = time.monotonic()
run_program(b"\x1b[B]sq")
print(f"opened, moved and saved in {time.monotonic() - started:.2f} s")

questions.insert(0, last)
with open("large.json") as file:
    assert [item["question"] for item in json.load(file)["items"] if "question" in item] == questions

steps = read_form()
for _ in range(100):
    picks = {q["id"]: rng.randrange(len(q["choices"])) if q["choices"] else None for q in questions}
    labels = {id: None if pick is None else LABELS[pick] for id, pick in picks.items()}
    assert follow(steps, labels) == applicable(questions, picks)
