# Mirrored Passage Structure

`chiasm` finds nested echoes between the lines of a passage, and draws them as an SVG study sheet.
