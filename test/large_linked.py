#!/usr/bin/env python3
"""Leaves large.py's first generations to one branch, takes out 2% of the other links too, and checks
that thousands of answers give the true lineage back. An argument sets the number of people."""
import random
from collections import defaultdict
from xml.etree import ElementTree

import large

EARLY_GENERATIONS = 3


def cut_links(rng, paths):
    """Changes the submissions, and returns answers that link to any branch's entry for each parent."""
    trees = {path: ElementTree.parse(path) for path in paths}
    copies = defaultdict(list)
    entries = [entry for tree in trees.values() for entry in tree.getroot()]
    early = {entry.get("id"): entry for entry in entries if int(entry.get("generation")) <= EARLY_GENERATIONS}
    for path, tree in trees.items():
        root = tree.getroot()
        root[:] = [entry for entry in root if entry.get("id") not in early]
        if path == paths[0]:
            root.extend(early.values())
        for entry in root:
            copies[entry.get("id")].append(f"{root.get('branch')}/{entry.get('id')}")

    links = []
    for path, tree in trees.items():
        for entry in tree.getroot():
            for kind in ["birth", "adoptive"]:
                parent = entry.get(f"{kind}-parent")
                if parent and (rng.random() < 0.02 or (parent in early and path != paths[0])):
                    del entry.attrib[f"{kind}-parent"]
                    name = f"{tree.getroot().get('branch')}/{entry.get('id')}"
                    links.append(("link", {"entry": name, "kind": kind, "parent": rng.choice(copies[parent])}))
        tree.write(path, encoding="utf-8")
    return links


large.check_answers_mend(cut_links)
