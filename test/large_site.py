#!/usr/bin/env python3
"""Loads a large site into the built program, $PROGRAM, edits it, and kills it in mid-commit.

Every answer is compared with a walk of the same graph. The one argument is the number of elements.
"""
import collections
import os
import random
import subprocess
import sys
import time

from program import PROGRAM, run

SIZE = int(sys.argv[1]) if len(sys.argv) > 1 else 100_000
DEPTH = 3
CONTAINERS = ["dialog", "form", "section", "list", "menu"]
CONTROLS = ["button", "unlabeled button", "link", "input"]
PATHS = [
    ["dialog", "form", "unlabeled button"],
    ["page", "dialog", "form", "input"],
    ["page", "section", "dialog", "form", "unlabeled button"],
    ["list", "list", "menu", "form", "section", "dialog", "link"],
]
# Each has a pattern and an avoided type.
SEARCHES = [
    (["*", "dialog|menu", "*", "input"], None),
    (["dialog", "...", "form", "...", "unlabeled button"], None),
    (["page", "...", "dialog", "*", "...", "input|link"], "list"),
]

rng = random.Random(1)
types = {}
children = collections.defaultdict(set)


def put(name, kind):
    types[name] = kind
    return f"put {name} {kind}\n"


def link(parent, child):
    children[parent].add(child)
    return f"link {parent} {child}\n"


def unlink(parent, child):
    children[parent].discard(child)
    return f"unlink {parent} {child}\n"


def add_tree(name, kind, size):
    """Yields the edits for a random tree, and returns its containers."""
    yield put(name, kind)
    containers = [name]
    for n in range(1, size):
        child, is_container = f"{name}/{n}", rng.random() < 0.4
        yield put(child, rng.choice(CONTAINERS if is_container else CONTROLS))
        yield link(rng.choice(containers[-4:]), child)
        if is_container:
            containers.append(child)
    return containers


def site():
    """Yields pages of 50 elements, which all share one component and each use three others."""
    for n in range(50):
        yield from add_tree(f"shared{n}", rng.choice(CONTAINERS), 20)
    for n in range(SIZE // 50):
        containers = yield from add_tree(f"page{n}", "page", 50)
        for shared in [0] + rng.sample(range(1, 50), 3):
            yield link(rng.choice(containers), f"shared{shared}")


def move_controls():
    """Yields edits that move every tenth page's leaves up to the page itself."""
    for n in range(0, SIZE // 50, 10):
        for parent in [f"page{n}/{i}" for i in range(1, 50)]:
            for child in sorted(c for c in children[parent] if types[c] in CONTROLS):
                yield unlink(parent, child)
                yield link(f"page{n}", child)


def walk(path):
    reached = {name for name, kind in types.items() if kind == path[0]}
    for kind in path[1:]:
        reached = {c for parent in reached for c in children[parent] if types[c] == kind}
    return sorted(reached)


def best_routes(steps, avoided):
    """Returns the best matching route to each element, extending whole routes step by step."""

    def extended(routes, step):
        for route in routes:
            for name in children[route[-1]] if route else types:
                if types[name] != avoided and (step == "*" or types[name] in step.split("|")):
                    yield route + [name]

    def improve(best, routes):
        better = {}
        for route in routes:
            known = best.get(route[-1])
            if known is None or (len(route), route) < (len(known), known):
                best[route[-1]] = better[route[-1]] = route
        return better

    best = {None: []}
    for step in steps:
        if step == "...":
            better = dict(best)
            while better:
                better = improve(best, extended(better.values(), "*"))
        else:
            best = improve({}, extended(best.values(), step))
    return sorted(best.items())


def partition():
    group = types
    for _ in range(DEPTH):
        above = collections.defaultdict(set)
        for parent, below in children.items():
            for child in below:
                above[child].add(group[parent])
        ids = {}
        group = {e: ids.setdefault((types[e], frozenset(above[e])), len(ids)) for e in types}
    members = collections.defaultdict(list)
    for name in sorted(types):
        members[group[name]].append(name)
    return [f"{types[names[0]]}\t{' '.join(names)}" for names in members.values()]


def compare():
    for path in PATHS:
        assert run("query", "db", *path) == walk(path), path
    for steps, avoided in SEARCHES:
        search = ["--avoid", avoided, *steps] if avoided else steps
        routes = best_routes(steps, avoided)
        assert run("find", "db", *search) == [name for name, _ in routes], steps
        assert run("find", "db", "--routes", *search) == [f"{n}\t{' '.join(r)}" for n, r in routes]
    assert run("groups", "db") == partition()
    print(*run("check", "db"), sep=", ")


def kill_once_journaled(edits):
    """Kills an edit as soon as its journal appears, or lets it end if that's missed."""
    with open("edits.txt", "w") as file:
        file.writelines(edits)
    process = subprocess.Popen([PROGRAM, "edit", "db", "edits.txt"])
    while process.poll() is None and not os.path.exists("db/journal"):
        time.sleep(0.0002)
    process.kill()
    assert process.wait() in (0, -9)
    print("a journal was left:", os.path.exists("db/journal"))


run("create", "db", "--depth", str(DEPTH))
run("edit", "db", edits=site())
compare()

run("edit", "db", edits=[put("extra", "form"), link("extra", "page7/30")])
run("edit", "db", edits=[link("page7", "shared0"), link("shared0/1", "page7")])
kill_once_journaled(move_controls())
compare()

run("edit", "db")
assert not os.path.exists("db/journal")
print(*run("check", "db"), sep=", ")
