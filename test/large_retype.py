#!/usr/bin/env python3
"""Changes the type of 400,000 elements with the built program, $PROGRAM.

The work is judged by the pages that change, which doesn't depend on the machine's speed.
"""
from program import run

PAGE_SIZE = 4096
FEW_PAGES = 40  # The store has over 10,000.
LONG_TYPE = "x" * 100_000  # One argument can't be much longer.

FORMS = [f"f{n:06}" for n in range(100_000)]
BUTTONS = [f"b{n:06}" for n in range(400_000)]
ICONS = [f"i{n:06}" for n in range(100_000)]


def pages():
    with open("db/pages", "rb") as file:
        return list(iter(lambda: file.read(PAGE_SIZE), b""))


def retype_in_few_pages(old, new):
    before = pages()
    assert run("retype", "db", old, new) == []
    after = pages()
    changed = sum(a != b for a, b in zip(before, after)) + len(after) - len(before)
    assert changed <= FEW_PAGES, changed


def site():
    """Each form has four buttons and an icon."""
    for names, kind in [(FORMS, "form"), (BUTTONS, "unlabelled button"), (ICONS, "icon")]:
        yield from (f"put {name} {kind}\n" for name in names)
    for form, child in zip(FORMS * 5, BUTTONS + ICONS):
        yield f"link {form} {child}\n"


run("create", "db")
run("edit", "db", edits=site())
run("edit", "db", edits=["put lone button\n"])

retype_in_few_pages("unlabelled button", "unlabeled button")
assert run("query", "db", "form", "unlabeled button") == BUTTONS
assert run("query", "db", "unlabelled button") == []

retype_in_few_pages("unlabeled button", "button")
assert run("query", "db", "button") == BUTTONS + ["lone"]

# Two large types become one, and the length of its name isn't paid for by each element.
run("retype", "db", "button", LONG_TYPE)
run("retype", "db", "icon", LONG_TYPE)
assert run("groups", "db") == [
    f"{LONG_TYPE}\t{' '.join(BUTTONS + ICONS)}",
    f"form\t{' '.join(FORMS)}",
    f"{LONG_TYPE}\tlone",
]
print(*run("check", "db"), sep=", ")
