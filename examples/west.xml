<?xml version="1.0" encoding="UTF-8"?>
<submission branch="서파" editor="한동석">
  <person id="w1" hanja="在文" generation="1"/>
  <person id="w2" hanja="鍾敏" generation="2" birth-parent="w1" died="1880"/>

  <!-- The east branch gives another year for his birth. -->
  <person id="w3" hangul="종원" hanja="鍾元" generation="2" birth-parent="w1" born="1825"/>

  <person id="w4" hangul="경수" hanja="慶洙" generation="3" adoptive-parent="w2" line="adoptive"
      born="lunar 1846-03-02" died="1911"/>

  <!-- He has his cousin's name and year of birth. He and his son are numbered one too high. -->
  <person id="w5" hangul="상호" hanja="相浩" generation="5" birth-parent="w4" born="1870"/>
  <person id="w6" hangul="준희" hanja="俊熙" generation="6" birth-parent="w5" born="1899"/>

  <!-- Nothing but a name connects him to anyone. -->
  <person id="w7" hangul="민수" generation="3"/>
</submission>
