#!/usr/bin/env python3
"""Puts copying slips in 1% of large.py's entries, and checks that thousands of answers give the
true lineage back. An argument sets the number of people."""
import random
from collections import defaultdict
from xml.etree import ElementTree

import large


def add_slips(rng, paths):
    """Changes the submissions, and returns the answers that undo the changes."""
    trees = {path: ElementTree.parse(path) for path in paths}
    copies = defaultdict(list)
    for tree in trees.values():
        for entry in tree.getroot():
            copies[entry.get("id")].append((f"{tree.getroot().get('branch')}/{entry.get('id')}", entry))

    answers = []
    for (clean, _), *others in copies.values():
        for name, entry in others:
            if rng.random() >= 0.01:
                continue

            attribute, slip = rng.choice([("hanja", "誤記"), ("born", "999")])
            entry.set(attribute, slip)
            answers.append(("set-aside", {"entry": name, attribute: slip}))
            if attribute == "hanja":  # It may have been the only spelling.
                answers.append(("same", {"entry": name, "with": clean}))

    for path, tree in trees.items():
        tree.write(path, encoding="utf-8")

    firsts = [entries[0] for entries in copies.values()]
    for name, entry in rng.sample(firsts, len(firsts) // 20):
        other, _ = rng.choice(firsts)
        if other != name:
            answers.append(("different", {"entry": name, "with": other}))
        if entry.get("line"):
            answers.append(("line", {"entry": name, "along": "adoptive"}))
    return answers


register = large.check_answers_mend(add_slips)
assert not register.findall("person[@born='999']")
