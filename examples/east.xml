<?xml version="1.0" encoding="UTF-8"?>
<submission branch="동파" editor="한미경">
  <person id="e1" hangul="재문" hanja="在文" generation="1"/>
  <person id="e2" hangul="종태" hanja="鍾泰" generation="2" birth-parent="e1" born="1815">
    <note>배 달내 김씨</note>
  </person>
  <person id="e3" hangul="종민" hanja="鍾敏" generation="2" birth-parent="e1" born="1819"/>
  <person id="e4" hangul="종원" hanja="鍾元" generation="2" birth-parent="e1" born="1823"/>
  <person id="e5" hangul="민수" hanja="民洙" generation="3" birth-parent="e2" born="1843"/>

  <!-- He was adopted by his uncle, whose line the west branch records. -->
  <person id="e6" hangul="경수" hanja="慶洙" generation="3" birth-parent="e2" line="adoptive"
      born="lunar 1846-03-02">
    <note>출계</note>
  </person>

  <person id="e7" hangul="상호" hanja="相浩" generation="4" birth-parent="e5" born="1870"/>
  <person id="e8" hangul="승열" hanja="承烈" generation="5" birth-parent="e7" born="1898"/>

  <!-- Her name departs from the table. -->
  <person id="e9" hangul="순이" sex="female" generation="5" birth-parent="e7" born="1901"/>
</submission>
