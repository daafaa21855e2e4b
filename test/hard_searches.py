#!/usr/bin/env python3
"""Searches sites whose shape could hang or crash the built program, $PROGRAM.

Each shape is regular, so the answers are known without a walk.
"""
import os
import subprocess
import time

PROGRAM = os.environ["PROGRAM"]
SECONDS = 60  # A search takes a second or two. This only has to catch one that's out of hand.


def create(store, types, links):
    edits = [f"put {name} {kind}\n" for name, kind in types]
    edits += [f"link {parent} {child}\n" for parent, child in links]
    subprocess.run([PROGRAM, "create", store, "--depth", "1"], check=True)
    subprocess.run([PROGRAM, "edit", store], input="".join(edits), text=True, check=True)


def find(arguments):
    start = time.monotonic()
    command = [PROGRAM, "find", *arguments.split()]
    done = subprocess.run(command, capture_output=True, text=True, check=True, timeout=SECONDS)
    assert done.stderr == "", done.stderr
    print(f"{time.monotonic() - start:7.3f} s  find {arguments[:70]}")
    return done.stdout.splitlines()


def line(name, route):
    return f"{name}\t{' '.join(route)}"


def deep_nesting():
    divs = [f"d{n:06}" for n in range(100_000)]
    chain = ["top", *divs, "leaf"]
    types = [("top", "page"), ("leaf", "button")] + [(name, "div") for name in divs]
    create("deep", types, zip(chain, chain[1:]))
    assert find("deep page ... div") == divs
    assert find("deep --starts div ... div ... button") == divs[:-1]
    assert find("deep --routes page ... button") == [line("leaf", chain)]
    assert find("deep --routes --starts page ... div ... button") == [line("top", chain)]
    assert find("deep --routes page" + " *" * 5000) == [line(chain[5000], chain[:5001])]

    # These routes come to 40 GB, so they have to be printed as they're built.
    command = [PROGRAM, "find", "deep", "--routes", "page", "...", "div"]
    with subprocess.Popen(command, stdout=subprocess.PIPE, text=True) as process:
        for n in range(1000):
            assert process.stdout.readline() == line(divs[n], chain[: n + 2]) + "\n"

        # A search that's waiting to print doesn't keep an edit out.
        subprocess.run([PROGRAM, "edit", "deep"], input=b"link leaf top", check=True, timeout=SECONDS)
        process.kill()

    assert find("deep --routes button ... button") == [line("leaf", ["leaf", *chain])]
    assert find("deep --avoid page button ... button") == []


def million_in_a_ladder():
    """Each rung's elements lead to both of the next one's, and the end leads back to the start."""
    rungs = [(f"a{n:06}", f"b{n:06}") for n in range(500_000)]
    types = [("top", "page"), ("leaf", "button")]
    types += [pair for a, b in rungs for pair in [(a, "div"), (b, "span")]]
    layers = [("top",), *rungs, ("leaf",), ("top",)]
    links = ((p, c) for above, below in zip(layers, layers[1:]) for p in above for c in below)
    create("ladder", types, links)

    divs, spans = map(list, zip(*rungs))
    assert find("ladder page ... div|span") == divs + spans
    assert find("ladder --starts --avoid page span ... span ... button") == spans[:-1]
    assert find("ladder --routes page ... button") == [line("leaf", ["top", *divs, "leaf"])]
    assert find("ladder --routes --avoid div page ... page") == [
        line("top", ["top", *spans, "leaf", "top"])
    ]
    for option, name in [("", "leaf"), ("--starts", "top")]:
        assert find(f"ladder --routes {option} page ... span ... * ... div ... button") == [
            line(name, ["top", *divs[:-3], spans[-3], *divs[-2:], "leaf"])
        ]


deep_nesting()
million_in_a_ladder()
