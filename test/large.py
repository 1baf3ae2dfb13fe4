#!/usr/bin/env python3
"""Tries large surveys in the built program, $PROGRAM. For each, it moves a section and saves the form.
Then it sends random respondents through the saved text, and checks that each is asked just what
applies. The checks at the end of this file say which surveys it tries, and how long they may take."""
import json
import random
import re
import time

from terminal import DOWN, Run, write_survey

QUESTIONS = 1000
LABELS = ["Red", "Green", "Blue", "Gold", "Grey"]
rng = random.Random(1)


def random_group(deciders):
    # Most conditions are on a recent question, and the rest on any.
    named = {rng.choice(deciders[-8:] if rng.random() < 0.7 else deciders) for _ in range(rng.choice([1, 1, 2]))}
    return {"conditions": [{"question": id, "choices": rng.sample(range(count), rng.randint(1, count - 1))}
                           for id, count in sorted(named)]}


def random_questions():
    questions, deciders = [], []
    for id in range(QUESTIONS):
        count = rng.choice([0, 2, 2, 3, 5])
        groups = rng.choice([0, 0, 1, 1, 1, 2]) if deciders else 0
        questions.append({
            "id": id,
            "wording": f"Topic {id}?",
            "choices": [{"id": at, "label": LABELS[at]} for at in range(count)],
            "audience": [random_group(deciders) for _ in range(groups)],
        })
        if count:
            deciders.append((id, count))
    return questions


def with_tick_alls(questions):
    by_id = {question["id"]: question for question in questions}
    for question in questions:
        if question["choices"] and rng.random() < 0.5:
            question["kind"] = "tick_all_that_apply"
            if rng.random() < 0.5:
                question["choices"][-1]["stands_alone"] = True
        for condition in (each for group in question["audience"] for each in group["conditions"]):
            if "kind" in by_id[condition["question"]]:
                if rng.random() < 0.3:
                    condition["ruled_out"] = [condition["choices"].pop()]
                if len(condition["choices"]) > 1 and rng.random() < 0.5:
                    condition["needs_all"] = True
    return questions


def with_optionals(questions):
    for question in questions:
        if rng.random() < 0.5:
            question["answering"] = "optional"
    return questions


def only_if(id, choices):
    return [{"conditions": [{"question": id, "choices": choices}]}]


def follow_ups_of_boxes():
    questions = []
    for id in range(0, 210, 21):
        questions.append(tick_all(id, 20, []))
        for at in range(20):
            own = id + 1 + at
            questions.append({"id": own, "wording": f"Topic {own}?", "choices": [], "audience": only_if(id, [at])})
    return questions


def ask(id, count=0, audience=()):
    choices = [{"id": at, "label": f"Box{at}"} for at in range(count)]
    return {"id": id, "wording": f"Topic {id}?", "choices": choices, "audience": list(audience)}


def tick_all(id, count, audience=()):
    return ask(id, count, audience) | {"kind": "tick_all_that_apply"}


def group(ticks):
    return {"conditions": [{"question": id, "choices": [choice]} for id, choice in ticks]}


def with_follow_up(id, audience):
    return [ask(id, 2, audience), ask(id + 1, 0, only_if(id, [0]))]


def diary(days, boxes):
    questions = [tick_all(day, boxes) for day in range(days)]
    for box in range(boxes):
        questions += with_follow_up(100 + 2 * box, [group([(day, box)]) for day in range(days)])
    return questions


def brand_funnel(stages, brands):
    questions = [tick_all(id, brands + 1, only_if(id - 1, list(range(brands))) if id else []) for id in range(stages)]
    for stage in questions:
        stage["choices"][-1]["stands_alone"] = True
    for brand in range(brands):
        questions += with_follow_up(100 + 2 * brand, [group((id, brand) for id in range(stages))])
    return questions


def chain(length):
    return [ask(id, 10, only_if(id - 1, list(range(9))) if id else []) for id in range(length)]


def tangles():
    questions = [ask(id, 2) for id in range(60)]
    for id in range(100, 110, 2):
        questions += with_follow_up(id, [group((id, 0) for id in rng.sample(range(60), 2)) for _ in range(120)])
    return questions


def read_form():
    """Returns each question and check-back, by the name that a go-to would give it."""
    steps = {}
    with open("large.form.txt", encoding="utf-8") as file:
        text = file.read()
    for block in re.split(r"^(?= {0,3}\d+\. |CHECK |This is the end)", text, flags=re.M)[1:]:
        first = block.split(".")[0].strip()
        name = f"question {first}" if first.isdigit() else first.replace("CHECK", "check")
        steps[name.replace("This is the end", "the end")] = block
    return steps


def is_true(words, ticked):
    wanted, number, unwanted = re.fullmatch(r"(.*) at question (\d+)(.*)", words).groups()
    hers, named = ticked.get(number, set()), set(re.findall(r"“(\w+)”", wanted))
    if hers & set(re.findall(r"“(\w+)”", unwanted)):
        return False
    if "at least one box" in wanted:
        return bool(hers)
    return named <= hers if "all of" in wanted else bool(named & hers)


def looks_back(block, ticked):
    words = " ".join(block.split("[ ]")[0].split())
    groups = [re.split(r", and |\* You", group) for group in words.split("- ") if "at question" in group]
    truths = [all(is_true(each, ticked) for each in group if "at question" in each) for group in groups]
    return all(truths) if "Are all of these true?" in words else any(truths)


def follow(steps, labels):
    names, at, ticked, asked = list(steps), 0, {}, []
    while names[at] != "the end":
        block = steps[names[at]]
        if names[at].startswith("check"):
            hers = {"Yes" if looks_back(block, ticked) else "No"}
        else:
            asked.append(int(re.search(r"Topic (\d+)", block)[1]))
            hers = ticked[names[at].split()[1]] = labels[asked[-1]]
        beside = [name for label, name in re.findall(r"\[ \] (\w+).*→ Go to (.*)", block) if label in hers]
        assert not beside or len(hers) == 1
        if_answered, _, if_blank = block.partition("If you left this question blank:")
        below = if_blank if "[ ]" in block and not hers else if_answered
        go_tos = beside or re.findall(r"^ +→ Go to (.*)", below, flags=re.M)
        at = names.index(go_tos[0], at + 1) if go_tos else at + 1
    return asked


def meets(condition, ticks):
    hers, picked = ticks.get(condition["question"]), set(condition["choices"])
    if not hers or hers & set(condition.get("ruled_out", [])):
        return False
    return picked <= hers if condition.get("needs_all") or not picked else bool(picked & hers)


def applicable(questions, picks):
    ticks = {}
    for question in questions:
        groups = [group["conditions"] for group in question["audience"]]
        if not groups or any(all(meets(condition, ticks) for condition in group) for group in groups):
            ticks[question["id"]] = picks[question["id"]]
    return list(ticks)


def random_ticks(question):
    if not question["choices"] or ("answering" in question and rng.random() < 0.3):
        return set()
    first = rng.choice(question["choices"])
    if "kind" not in question or first.get("stands_alone"):
        return {first["id"]}
    return {first["id"]} | {c["id"] for c in question["choices"] if not c.get("stands_alone") and rng.random() < 0.4}


def try_survey(questions):
    """Returns the steps of the saved form, and the seconds that the whole run took. A run works the
    skips out twice, when it opens and after the move."""
    last = {"id": QUESTIONS, "wording": f"Topic {QUESTIONS}?", "choices": [], "audience": []}
    items = [{"heading": "Main"}] + [{"question": q} for q in questions] + [{"heading": "Last"}, {"question": last}]
    write_survey("large.json", "Large", items)

    # Select the first section, move it down, and save the form.
    started = time.monotonic()
    run = Run("large.json")
    run.press(f"{DOWN}]s")
    assert run.quit() == 0
    seconds = time.monotonic() - started
    print(f"{len(questions)} questions opened, moved and saved in {seconds:.2f} s")

    questions.insert(0, last)
    with open("large.json") as file:
        assert [item["question"] for item in json.load(file)["items"] if "question" in item] == questions

    steps = read_form()
    for _ in range(100):
        picks = {q["id"]: random_ticks(q) for q in questions}
        labels = {q["id"]: {q["choices"][at]["label"] for at in picks[q["id"]]} for q in questions}
        assert follow(steps, labels) == applicable(questions, picks)
    return steps, seconds


def check_count(steps):
    return sum(name.startswith("check") for name in steps)


# Random conditions, with one tick at each question, and then with "tick all that apply" ones too.
try_survey(random_questions())
try_survey(with_tick_alls(random_questions()))

# Each of 200 boxes has a follow-up, which needs a check-back.
steps, seconds = try_survey(follow_ups_of_boxes())
assert check_count(steps) == 200 and seconds < 1

# A chain of "tick all that apply" questions. With the boxes ranked in a poor order, it takes five seconds.
_, seconds = try_survey([tick_all(id, 20, only_if(id - 1, [0, 1, 2]) if id else []) for id in range(100)])
assert seconds < 2

# Some respondents leave optional questions blank.
steps, _ = try_survey(with_optionals(with_tick_alls(random_questions())))
assert sum("If you left this question blank:" in block for block in steps.values()) > 50

# Surveys of ordinary shapes have just the check-backs that they need.
for questions, needed, limit in [(diary(7, 8), 8, 1), (diary(31, 30), 30, 2), (brand_funnel(6, 30), 30, 2),
                                 (chain(230), 0, 1), (chain(QUESTIONS), 0, 6)]:
    steps, seconds = try_survey(questions)
    assert check_count(steps) == needed and seconds < limit

# A survey that's too tangled to work out in full doesn't freeze the screen.
_, seconds = try_survey(tangles())
assert seconds < 2
