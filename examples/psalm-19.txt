# King James Version. This passage is parallel, and not mirrored.
title: Psalm 19:1–2

1a The heavens
   tags: sky
1b declare
   tags: telling
1c the glory of God;
   tags: what is God's
1d and the firmament
   tags: sky
1e sheweth
   tags: telling, shew
1f his handywork.
   tags: what is God's
2a Day unto day uttereth speech,
   tags: telling, time
2b and night unto night sheweth knowledge.
   tags: telling, shew, time
