# outlines
Draws a snug outline around each group of items that are already placed. SPEC.md describes it.
