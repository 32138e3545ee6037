#!/usr/bin/env python3
"""Invents a large lineage, splits it into overlapping submissions, and checks that the built
program, $PROGRAM, puts exactly that lineage back together. An argument sets the number of people."""
import os
import random
import subprocess
import sys
import time
from dataclasses import dataclass
from xml.etree import ElementTree

PEOPLE = int(sys.argv[1]) if len(sys.argv) > 1 else 50_000
BRANCHES = 20
GENERATIONS = 35

# Few syllables, so that each name is shared by many cousins.
SYLLABLES = list(zip("종영상병재수호민태원경준희규석철훈기동성진현우식환", "鍾永相炳在洙浩敏泰元慶俊熙圭錫哲勳基東成鎭賢宇植煥"))


@dataclass
class Person:
    generation: int
    hangul: str
    hanja: str
    born: str
    parents: dict


def shared_syllable(generation):
    return SYLLABLES[generation % len(SYLLABLES)]


def invent_people(rng):
    people = [Person(1, "재문", "在文", "1000-01-01", {})]
    previous = [0]
    for generation in range(2, GENERATIONS + 1):
        start = len(people)
        taken = set()  # Brothers have different names.
        size = min(3 * len(previous), (PEOPLE - start) // (GENERATIONS + 1 - generation))
        while len(people) < start + size:
            parents = {"birth": rng.choice(previous)}
            uncle = rng.choice(previous)
            if rng.random() < 0.03 and uncle != parents["birth"]:
                parents["adoptive"] = uncle

            own = rng.choice(SYLLABLES)
            if any((parent, own) in taken for parent in parents.values()):
                continue

            taken.update((parent, own) for parent in parents.values())
            hangul, hanja = (a + b for a, b in zip(shared_syllable(generation), own))
            born = f"{1000 + 28 * generation + rng.randrange(20)}-{rng.randint(1, 12)}-{rng.randint(1, 28)}"
            people.append(Person(generation, hangul, hanja, born, parents))
        previous = range(start, len(people))
    return people


def write_submission(rng, people, branch):
    """A branch has its share of the people, and all of their ancestors. Its ids are the true ones."""
    included = set(range(branch, len(people), BRANCHES))
    for number in reversed(range(len(people))):
        if number in included:
            included.update(people[number].parents.values())

    root = ElementTree.Element("submission", branch=f"branch{branch}")
    for number in rng.sample(sorted(included), len(included)):
        person = people[number]
        attributes = {f"{kind}-parent": str(parent) for kind, parent in person.parents.items()}
        attributes.update(id=str(number), hanja=person.hanja, generation=str(person.generation))
        attributes.update(hangul=rng.choice([person.hangul, ""]), born=rng.choice([person.born, person.born[:4], ""]))
        if "adoptive" in person.parents:
            attributes["line"] = "adoptive"
        ElementTree.SubElement(root, "person", attributes)

    path = f"branch{branch}.xml"
    ElementTree.ElementTree(root).write(path, encoding="utf-8")
    return path


def write_table():
    root = ElementTree.Element("lineage", name="해솔 한씨")
    ElementTree.SubElement(root, "founder", hangul="재문", hanja="在文")
    for generation in range(2, GENERATIONS + 1):
        hangul, hanja = shared_syllable(generation)
        ElementTree.SubElement(root, "syllable", generation=str(generation), position="first", hangul=hangul, hanja=hanja)
    ElementTree.ElementTree(root).write("table.xml", encoding="utf-8")


def true_number(register_id):
    own = register_id.split("/")[1]
    return 0 if own == "founder" else int(own)


def check_register(people):
    register = ElementTree.parse("draft/register.xml").getroot()
    assert sorted(true_number(found.get("id")) for found in register) == list(range(len(people)))
    for found in register:
        number = true_number(found.get("id"))
        person = people[number]
        assert {entry.get("id") for entry in found.iter("entry")} - {"founder"} == {str(number)}
        assert (found.get("hanja"), found.get("generation")) == (person.hanja, str(person.generation))
        links = sorted((link.get("kind"), true_number(link.get("ref"))) for link in found.iter("parent"))
        assert links == sorted(person.parents.items())


def merge(*arguments):
    start = time.monotonic()
    subprocess.run([os.environ["PROGRAM"], "--table", "table.xml", "--out", "draft", *arguments], check=True)
    print(f"merged in {time.monotonic() - start:.1f} s")


def write_lineage(rng):
    """Writes the table and the submissions. Returns the true people, and the submissions' paths."""
    people = invent_people(rng)
    write_table()
    return people, [write_submission(rng, people, branch) for branch in range(BRANCHES)]


def check_answers_mend(damage):
    """Checks that answers give the true lineage back, and returns the register. `damage` changes the
    submissions, and returns the tag and the attributes of each answer."""
    rng = random.Random(1)
    people, paths = write_lineage(rng)
    answers = ElementTree.Element("answers")
    for tag, attributes in damage(rng, paths):
        ElementTree.SubElement(answers, tag, attributes, by="한미경")
    ElementTree.ElementTree(answers).write("answers.xml", encoding="utf-8")

    print(f"answers: {len(answers)}")
    merge("--answers", "answers.xml", *paths)
    check_register(people)
    register = ElementTree.parse("draft/register.xml")
    assert sorted(each.tag for each in register.findall("person/*[@by]")) == sorted(each.tag for each in answers)
    return register


def main():
    people, paths = write_lineage(random.Random(1))
    merge(*paths)
    check_register(people)


if __name__ == "__main__":
    main()
