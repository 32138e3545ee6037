<?xml version="1.0" encoding="UTF-8"?>
<register lineage="해솔 한씨">
  <person id="association/founder" hangul="재문" hanja="在文" born="1790" generation="1">
    <entry branch="association" id="founder" hangul="재문" hanja="在文" born="1790" generation="1"/>
    <entry branch="동파" id="e1" hangul="재문" hanja="在文" generation="1"/>
    <entry branch="서파" id="w1" hanja="在文" generation="1"/>
    <match entry="association/founder" with="동파/e1" evidence="founder"/>
    <match entry="association/founder" with="서파/w1" evidence="founder"/>
  </person>
  <person id="동파/e2" hangul="종태" hanja="鍾泰" born="1815" generation="2" table="follows">
    <parent kind="birth" ref="association/founder"/>
    <entry branch="동파" id="e2" hangul="종태" hanja="鍾泰" born="1815" generation="2" birth-parent="e1">
      <note>배 달내 김씨</note>
    </entry>
  </person>
  <person id="동파/e3" hangul="종민" hanja="鍾敏" born="1819" died="1880" generation="2" table="follows">
    <parent kind="birth" ref="association/founder"/>
    <entry branch="동파" id="e3" hangul="종민" hanja="鍾敏" born="1819" generation="2" birth-parent="e1"/>
    <entry branch="서파" id="w2" hanja="鍾敏" died="1880" generation="2" birth-parent="w1"/>
    <match entry="동파/e3" with="서파/w2" evidence="parent"/>
  </person>
  <person id="동파/e4" hangul="종원" hanja="鍾元" born="1823" generation="2" table="follows">
    <parent kind="birth" ref="association/founder"/>
    <entry branch="동파" id="e4" hangul="종원" hanja="鍾元" born="1823" generation="2" birth-parent="e1"/>
    <entry branch="서파" id="w3" hangul="종원" hanja="鍾元" born="1825" generation="2" birth-parent="w1"/>
    <match entry="동파/e4" with="서파/w3" evidence="parent"/>
    <set-aside entry="서파/w3" born="1825" by="한동석"/>
  </person>
  <person id="동파/e5" hangul="민수" hanja="民洙" born="1843" generation="3" table="follows">
    <parent kind="birth" ref="동파/e2"/>
    <entry branch="동파" id="e5" hangul="민수" hanja="民洙" born="1843" generation="3" birth-parent="e2"/>
    <entry branch="서파" id="w7" hangul="민수" generation="3"/>
    <match entry="동파/e5" with="서파/w7" evidence="answer"/>
    <same entry="서파/w7" with="동파/e5" by="한동석"/>
  </person>
  <person id="동파/e6" hangul="경수" hanja="慶洙" born="lunar 1846-03-02" died="1911" generation="3" line="adoptive" table="follows">
    <parent kind="birth" ref="동파/e2"/>
    <parent kind="adoptive" ref="동파/e3"/>
    <entry branch="동파" id="e6" hangul="경수" hanja="慶洙" born="lunar 1846-03-02" generation="3" line="adoptive" birth-parent="e2">
      <note>출계</note>
    </entry>
    <entry branch="서파" id="w4" hangul="경수" hanja="慶洙" born="lunar 1846-03-02" died="1911" generation="3" line="adoptive" adoptive-parent="w2"/>
    <match entry="동파/e6" with="서파/w4" evidence="birth date"/>
  </person>
  <person id="동파/e7" hangul="상호" hanja="相浩" born="1870" generation="4" table="follows">
    <parent kind="birth" ref="동파/e5"/>
    <entry branch="동파" id="e7" hangul="상호" hanja="相浩" born="1870" generation="4" birth-parent="e5"/>
  </person>
  <person id="서파/w5" hangul="상호" hanja="相浩" born="1870" generation="4" table="follows">
    <parent kind="birth" ref="동파/e6"/>
    <entry branch="서파" id="w5" hangul="상호" hanja="相浩" born="1870" generation="5" birth-parent="w4"/>
    <confirm entry="서파/w5" about="generation" by="한동석"/>
  </person>
  <person id="동파/e8" hangul="승열" hanja="承烈" born="1898" generation="5" table="follows">
    <parent kind="birth" ref="동파/e7"/>
    <entry branch="동파" id="e8" hangul="승열" hanja="承烈" born="1898" generation="5" birth-parent="e7"/>
  </person>
  <person id="동파/e9" hangul="순이" sex="female" born="1901" generation="5" table="departs">
    <parent kind="birth" ref="동파/e7"/>
    <entry branch="동파" id="e9" hangul="순이" sex="female" born="1901" generation="5" birth-parent="e7"/>
    <confirm entry="동파/e9" about="name" by="한미경"/>
  </person>
  <person id="서파/w6" hangul="준희" hanja="俊熙" born="1899" generation="5" table="follows">
    <parent kind="birth" ref="서파/w5"/>
    <entry branch="서파" id="w6" hangul="준희" hanja="俊熙" born="1899" generation="6" birth-parent="w5"/>
  </person>
</register>
