#!/usr/bin/env python3
"""Leaves large.py's first generations to one branch, takes out 2% of the other links too, and checks
that thousands of answers give the true lineage back. An argument sets the number of people."""
import random
from collections import defaultdict
from xml.etree import ElementTree

import large

EARLY_GENERATIONS = 3


def cut_links(rng, paths):
    """Changes the submissions, and returns answers that link to any branch's entry for each parent."""
    trees = {path: ElementTree.parse(path) for path in paths}
    copies = defaultdict(list)
    entries = [entry for tree in trees.values() for entry in tree.getroot()]
    early = {entry.get("id"): entry for entry in entries if int(entry.get("generation")) <= EARLY_GENERATIONS}
    for path, tree in trees.items():
        root = tree.getroot()
        root[:] = [entry for entry in root if entry.get("id") not in early]
        if path == paths[0]:
            root.extend(early.values())
        for entry in root:
            copies[entry.get("id")].append(f"{root.get('branch')}/{entry.get('id')}")

    links = []
    for path, tree in trees.items():
        for entry in tree.getroot():
            for kind in ["birth", "adoptive"]:
                parent = entry.get(f"{kind}-parent")
                if parent and (rng.random() < 0.02 or (parent in early and path != paths[0])):
                    del entry.attrib[f"{kind}-parent"]
                    name = f"{tree.getroot().get('branch')}/{entry.get('id')}"
                    links.append({"entry": name, "kind": kind, "parent": rng.choice(copies[parent])})
        tree.write(path, encoding="utf-8")
    return links


def main():
    rng = random.Random(1)
    people = large.invent_people(rng)
    large.write_table()
    paths = [large.write_submission(rng, people, branch) for branch in range(large.BRANCHES)]
    root = ElementTree.Element("answers")
    for attributes in cut_links(rng, paths):
        ElementTree.SubElement(root, "link", attributes, by="한미경")
    ElementTree.ElementTree(root).write("answers.xml", encoding="utf-8")

    print(f"answers: {len(root)}")
    large.merge("--answers", "answers.xml", *paths)
    large.check_register(people)
    assert len(ElementTree.parse("draft/register.xml").findall("person/link")) == len(root)


main()
