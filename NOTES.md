# Notes

## Open questions
- SPEC.md doesn't say how far the saw's fence reaches, so no setting is refused for being too wide.
- It doesn't say what makes a leftover useful. Here both of its sides have to reach a size that the
  woodworker sets, which starts at 6 inches.

## Rules that must always hold
1. Every listed cut crosses its whole piece without touching a part.
2. Following the fence settings gives me every part, at exactly the size I entered.
3. Parts, leftovers and sawdust add up exactly to the area of the sheet.
4. A part with a required grain direction is never turned across the grain.
5. I'm only told that a layout can't be cut if it really can't, and the parts shown are the cause.
6. A leftover is kept once and used once.
7. My saved work is never lost or half written.
