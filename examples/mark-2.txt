# King James Version.
title: Mark 2:27

27a The sabbath was made
    tags: sabbath
27b for man,
    tags: man
27c and not man
    tags: man, denial
27d for the sabbath.
    tags: sabbath
