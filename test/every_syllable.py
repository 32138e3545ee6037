#!/usr/bin/env python3
"""Checks that every hangul syllable, and every hanja that EUC-KR has, reaches the register of the
built program, $PROGRAM, unaltered from each encoding that README.md lists."""
import os
import subprocess
from xml.etree import ElementTree

HANGUL = "".join(chr(code) for code in range(ord("가"), ord("힣") + 1))
HANJA = "".join(bytes([row, cell]).decode("euc-kr") for row in range(0xCA, 0xFE) for cell in range(0xA1, 0xFF))
ENCODINGS = ["EUC-KR", "euc_kr", "ks_c_5601-1987", "CP949", "MS949", "UTF-8", "utf8", "UTF-16", "utf16"]

with open("table.xml", "w", encoding="utf-8") as table:
    table.write('<lineage name="해솔 한씨"><founder hangul="재문"/></lineage>')

for encoding in ENCODINGS:
    root = ElementTree.Element("submission", branch="east")
    ElementTree.SubElement(root, "person", id="a", hangul=HANGUL, hanja=HANJA)
    ElementTree.ElementTree(root).write("east.xml", encoding=encoding, xml_declaration=True)
    subprocess.run([os.environ["PROGRAM"], "--table", "table.xml", "--out", encoding, "east.xml"], check=True)

    person = ElementTree.parse(f"{encoding}/register.xml").find("person[@id='east/a']")
    assert (person.get("hangul"), person.get("hanja")) == (HANGUL, HANJA), f"a name in {encoding} was altered"
