#!/usr/bin/env python3
"""Runs the built program on notes that are far larger than anyone would write by hand."""
import os
import random
import re
import subprocess
import time


def report_on(title, parts, *options, warnings=()):
    with open("notes.md", "w") as notes:
        notes.write("\n\n".join(parts))
    began = time.monotonic()
    command = [os.environ["PROGRAM"], *options, "notes.md"]
    run = subprocess.run(command, capture_output=True, check=True)
    print(f"{title}: {time.monotonic() - began:.2f} s, {len(run.stdout):,} bytes of report")
    messages = [line.split(": ", 1)[1] for line in run.stderr.decode().splitlines()]
    assert messages == [f"warning: {warning}" for warning in warnings], run.stderr[:500]
    return run.stdout.decode().splitlines()


def lemma(number, proof):
    return f"@lemma{{l{number}}} Something holds.\n@proof {proof} @qed"


def theorem(number, proof):
    return f"@theorem{{t{number}}} Something holds.\n@proof {proof} @qed"


def cite(*numbers):
    return "@cite{" + ", ".join(f"l{number}" for number in numbers) + "}"


size = 100_000
top = theorem(0, cite(size - 1))
steps = [lemma(number, cite(number - 1)) for number in range(1, size)]

lines = report_on("a chain", ["# Base @assume{a}", lemma(0, "@gap"), "# Rest", *steps, top])
assert sum(" cites " in line for line in lines) == size
assert lines[-3].split()[:3] == ["1", str(size - 1), "l0"], lines[-3]

lines = report_on("a circle", [lemma(0, cite(size - 1)), *steps, top])
assert sum(line.endswith(" circular") for line in lines) == size
assert lines[-1] == "1 theorem: 0 complete, 0 conditional, 1 incomplete"

# The whole circle is shelved, backward and twice over, though the theorem still rests on it.
names = [f"l{number}" for number in range(size)]
shelves = [f"@shelved{{{inside}}}" for inside in [", ".join(reversed(names)), *names]]
lines = report_on("a shelved circle", [*shelves, lemma(0, cite(size - 1)), *steps, top], "--lemmas",
                  warnings=[f"t0 cites l{size - 1}, which is shelved"])
assert lines[2:] == [
    f"  circular argument around l0, through l{size - 1}",
    "",
    "Shelved: " + ", ".join(names),
    "1 theorem: 0 complete, 0 conditional, 1 incomplete",
]

proved = [lemma(number, "Clear.") for number in range(size)]
lines = report_on("many shelved citations", [shelves[0], *proved, theorem(0, cite(*range(size)))],
                  warnings=[f"t0 cites {name}, which is shelved" for name in names])
assert lines[-1] == "1 theorem: 1 complete, 0 conditional, 0 incomplete"

# The number of ways down doubles at about every other lemma.
ladder = [lemma(number, cite(number - 1, number - 2)) for number in range(2, size)]
lines = report_on("a ladder", [lemma(0, "Clear."), lemma(1, "Clear."), *ladder, top])
assert lines[-1] == "1 theorem: 1 complete, 0 conditional, 0 incomplete"

# 20,000 lemmas in 200 sections, each of which has an assumption, five gaps and a theorem.
choose = random.Random(1)
book = [lemma(0, "Clear.")]
for number in range(1, 20_001):
    if number % 100 == 1:
        book.append(f"# Section @assume{{a{number}}}")
    cited = cite(*(choose.randrange(number) for _ in range(4)))
    book.append(lemma(number, cited + (" @gap{later}" if number % 20 == 0 else "")))
    if number % 100 == 0:
        book.append(theorem(number, cite(number)))
lines = report_on("a book", book)
assert sum(line.endswith(" 1 gap") for line in lines) == 1000
assert lines[-1] == "200 theorems: 0 complete, 0 conditional, 200 incomplete"

# The same book, where every tenth lemma also cites a known result, and makes a claim for that.
borrowed = ["# Literature @assume{b}", *(f"@known{{k{number}: Book}}" for number in range(2000))]
claims = (f"@cite{{k{number}}} @satisfies{{b for k{number}}} @qed" for number in range(2000))
trusting = [part.replace("@qed", next(claims)) if re.match(r"@lemma\{l\d+0\}", part) else part
            for part in book]
lines = report_on("a book that borrows", trusting + borrowed, "--trust")
rows = lines[lines.index("Taken on trust, by how many theorems depend on it") + 1:-2]
assert len(rows) == 4000 and "  assumes b" not in lines
listed = sum(line.startswith(("  known ", "  claim in ")) for line in lines)
assert sum(int(row.split()[0]) for row in rows) == listed

knowns = ["# Base @assume{a}", *(f"@known{{l{number}: Book}}" for number in range(size))]
proof = cite(*range(size)) + " @satisfies{a}"
lines = report_on("many known results", [theorem(0, proof), *knowns], "--trust")
assert sum(line.startswith("  known ") for line in lines) == size
assert lines[-3].endswith(" a is met for " + ", ".join(f"l{number}" for number in range(size)))

# Each claim looks through all of its proof's citations, so there are fewer of these.
proof = " ".join(f"{cite(number)} @satisfies{{a for l{number}}}" for number in range(10_000))
lines = report_on("many claims", [theorem(0, proof), *knowns], "--trust")
assert sum(line.startswith("  claim in ") for line in lines) == 10_000
assert lines[-1] == "1 theorem: 1 complete, 0 conditional, 0 incomplete"

lines = report_on("one paragraph", [" ".join([lemma(0, "Clear."), *steps, top]).replace("\n", " ")])
assert lines[-1] == "1 theorem: 1 complete, 0 conditional, 0 incomplete"

comments = {
    "comments on one line": "<!-- a --> " * (5 * size),
    "comments that join their lines": "<!-- a\n\n--> " * (5 * size),
    "one long comment": "<!--" + "\n# <!-- a\n" * (5 * size) + "-->",
}
for title, proof in comments.items():
    lines = report_on(title, [theorem(0, proof), theorem(1, "Clear.")])
    assert lines[2] == "  gap in t0 (notes.md:2): its proof is empty"
    line = 4 + proof.count("\n")
    assert lines[4] == f"theorem t1 (notes.md:{line}): complete"

# Prose that looks like a slip, again and again, in one paragraph.
near_slips = {
    "brackets that open a proof": "([{" * size + "x" + "}])" * size,
    "references that never close": "By " + "\\ref{a, " * (5 * size),
    "references inside each other": "By " + "\\ref{a, " * size + "}" * size,
    "references that are marked too": "By " + "\\ref{l0} @cite{l0}{l0} " * size,
    "one long word": "TODO" * (5 * size),
    "a command that is one long word": "\\" + "ref" * (5 * size) + "{a}",
    "rules in a proof": "By" + " x\n--\n" * size,
}
for title, proof in near_slips.items():
    lines = report_on(title, [lemma(0, "Clear."), theorem(0, ". " + proof)])
    assert lines[-1] == "1 theorem: 1 complete, 0 conditional, 0 incomplete"

lines = report_on("TODOs between marks", [theorem(0, "TODO @gap{TBD} " * size)])
assert lines[2:-2] == [f"  gap in t0 (notes.md:2): {why}" for why in ["it says TODO", "TBD"]] * size

chain = "\n\n".join([lemma(0, "Clear."), *steps, top]).replace("{", "{\n")
quotes = {
    "a quote of many paragraphs": "> " + chain.replace("\n", "\n> "),
    "a quote of one paragraph": "> " + chain.replace("\n\n", "\n").replace("\n", "\n> "),
    "a deep quote of one line": ">" * size + chain.replace("\n", " "),
}
for title, quote in quotes.items():
    lines = report_on(title, [quote])
    assert lines[0].endswith(": complete") and lines[1] == "  > Something holds."

deep = "  " * size
layouts = {
    "a long list with code": "- Build it:\n  ```\n  # make\n  ```\n" * size,
    "a deep list": "- " * size + f"Build it:\n{deep}```" + "\n" * size + f"{deep}```",
    "lists and quotes inside each other": "- > " * size + "```\n" + "  > " * size + "```",
    "a quote that deeper margins never end": "> Text.\n>>\n" * size,
    "an address that is one long word": "ann@" + "a-" * (5 * size) + "a.example",
}
for title, prose in layouts.items():
    lines = report_on(title, ["# Base @assume{a}", prose, theorem(0, "Clear.")])
    assert lines[-1] == "1 theorem: 0 complete, 1 conditional, 0 incomplete"
