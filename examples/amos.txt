# King James Version.
title: Amos 5:4–6

4a For thus saith the LORD unto the house of Israel,
   tags: the LORD, house
4b Seek ye me, and ye shall live:
   tags: seek, live
5a But seek not Bethel,
   tags: seek, Bethel
5b nor enter into Gilgal,
   tags: Gilgal
5c and pass not to Beersheba:
5d for Gilgal shall surely go into captivity,
   tags: Gilgal, ruin
5e and Bethel shall come to nought.
   tags: Bethel, ruin
6a Seek the LORD, and ye shall live;
   tags: seek, live, the LORD
6b lest he break out like fire in the house of Joseph, and devour it, and there be none to quench it in Bethel.
   tags: house, ruin, Bethel, fire
