<?xml version="1.0" encoding="UTF-8"?>
<!-- The editors' answers to the letters in draft/queries. -->
<answers>
  <set-aside entry="서파/w3" born="1825" by="한동석"/>
  <same entry="서파/w7" with="동파/e5" by="한동석"/>
  <confirm entry="서파/w5" about="generation" by="한동석"/>
  <confirm entry="동파/e9" about="name" by="한미경"/>
</answers>
