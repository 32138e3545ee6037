#!/usr/bin/env python3
"""Checks that the built program, $PROGRAM, takes about as long over thousands of entries that lack a
parent whether or not they have a name. An argument sets the number of fathers."""
import os
import resource
import subprocess
import sys
from xml.etree import ElementTree

FATHERS = int(sys.argv[1]) if len(sys.argv) > 1 else 25_000
UNCONNECTED = 2_000


def write_submission(branch, people):
    root = ElementTree.Element("submission", branch=branch)
    for attributes in people:
        ElementTree.SubElement(root, "person", attributes)
    ElementTree.ElementTree(root).write(f"{branch}.xml", encoding="utf-8")


def connected_people():
    """The founder and his descendants, three sons to a father, each with one unnamed daughter."""
    yield {"id": "0", "hanja": "在文", "generation": "1"}
    for son in range(1, FATHERS + 1):
        name = chr(0x4E00 + son // 1000) + chr(0x4E00 + son % 1000)
        yield {"id": str(son), "hanja": name, "birth-parent": str((son - 1) // 3)}
        yield {"id": f"d{son}", "hanja": "女", "birth-parent": str(son)}


def processor_seconds():
    usage = resource.getrusage(resource.RUSAGE_CHILDREN)
    return usage.ru_utime + usage.ru_stime


def seconds_to_merge(name, folder):
    write_submission("west", ({"id": str(at), "hanja": name} for at in range(UNCONNECTED)))
    start = processor_seconds()
    subprocess.run([os.environ["PROGRAM"], "--table", "table.xml", "--out", folder, "east.xml", "west.xml"], check=True)
    seconds = processor_seconds() - start
    print(f"{name}: merged in {seconds:.1f} s")
    return seconds


def check_letter(folder):
    with open(f"{folder}/queries/west.txt", encoding="utf-8") as file:
        letter = file.read()
    assert letter.count("We could not trace this line") == UNCONNECTED
    assert "The name is shared" not in letter


def main():
    with open("table.xml", "w", encoding="utf-8") as file:
        file.write('<lineage name="해솔 한씨"><founder hanja="在文"/></lineage>')
    write_submission("east", connected_people())

    named = seconds_to_merge("順", "named")
    unnamed = seconds_to_merge("女", "unnamed")
    assert unnamed < 2 * named + 2, "entries with no name took far longer"
    check_letter("named")
    check_letter("unnamed")


main()
