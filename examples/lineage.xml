<?xml version="1.0" encoding="UTF-8"?>
<!-- The Haesol Han lineage, and everyone in these examples, is invented. -->
<lineage name="해솔 한씨">
  <founder hangul="재문" hanja="在文" born="1790"/>
  <syllable generation="2" position="first" hangul="종" hanja="鍾"/>
  <syllable generation="3" position="last" hangul="수" hanja="洙"/>
  <syllable generation="4" position="first" hangul="상" hanja="相"/>
  <syllable generation="5" position="last" hangul="렬" hanja="烈"/>
  <syllable generation="5" position="last" hangul="희" hanja="熙"/>
</lineage>
