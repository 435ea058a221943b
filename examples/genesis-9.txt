# The Masoretic text, with vowels. The sheet is flipped because the wording is Hebrew.
title: בראשית ט, ו

1 שֹׁפֵךְ
  tags: שפך
2 דַּם
  tags: דם
3 הָאָדָם
  tags: אדם
4 בָּאָדָם
  tags: אדם
5 דָּמוֹ
  tags: דם
6 יִשָּׁפֵךְ
  tags: שפך
7 כִּי בְּצֶלֶם אֱלֹהִים עָשָׂה אֶת־הָאָדָם׃
  tags: אדם, צלם
