# Notes

## Rules that must always hold
1. Every listed cut crosses its whole piece without touching a part.
2. Following the fence settings gives me every part, at exactly the size I entered.
3. Parts, leftovers and sawdust add up exactly to the area of the sheet.
4. A part with a required grain direction is never turned across the grain.
5. A part only ever lies on a sheet of its own material.
6. I'm only told that a layout can't be cut if it really can't, and the parts shown are the cause.
7. Enter never blocks the saw when the part has a place on that sheet that wouldn't.
8. `f` moves no part that had a place, and every sheet that it puts a part on can be cut.
9. No sheet is marked as cut until I've said yes.
10. A leftover is kept once and used once.
11. A copy has every part of the original, with the same size, grain and material. Making it changes no
    project that I already have, and a later change to it never reaches the original.
12. My saved work is never lost or half written, and when the program ends, my work is in the shop's
    folder, unless it was killed outright or can't write there.
13. A shop.json that something else has changed is left alone.
14. A key with Alt never changes my shop or throws away a form.
15. A fraction is never taken as millimeters unless I wrote mm.

## Other rules
These are the ones that neither SPEC.md nor README.md gives.

### Lengths and parts
- A length can be up to 100 meters. One that isn't a whole number of 64ths is shown in millimeters, even
  when the units are inches.
- In a length, a hyphen is accepted only singly, with a digit touching each side, as in `24-1/8`.
  `24 - 1/8` is refused as unreadable.
- In millimeters, a fraction or mixed number with no unit is refused with `add " or mm to a fraction`,
  whatever its size, and the hint for an unreadable length has no fraction in it.
- The grain runs along a sheet's length. A leftover keeps its sheet's material and grain, even if it's
  wider than it's long. A new part's grain runs along its length unless you say otherwise.
- Two materials are the same if they differ only in the case of A to Z. A new part is offered that of
  the last part in the list, or else of the sheet that's shown, or else "plywood".
- One form adds up to 999 parts. A part's letter never changes, but a deleted part's is used again.
- Changing a part takes it off its sheet if it no longer fits there, its grain forbids it or it's now
  of another material.

### Laying out
- If no place can be cut, Enter takes the highest and leftmost free one, unturned if it can, and says
  "No place here can be cut." With no room at all, the part lands in the top left corner, since parts
  may overlap while they're arranged.
- Enter refuses a sheet of another material before it looks at anything else, as in "That part is
  lauan, and this sheet is birch." If only parts of other materials are left to go on to, it says "No
  more parts of this material."
- A key that would move or delete a part on another sheet only shows that sheet. Enter brings the part
  to the sheet that's shown.
- An arrow goes to the next stop that's free, or to the nearest if none is. The stops are the sheet's
  edges, a blade's width from another part, and in line with one. A nudge is 1/4 inch or 5 mm.
- `f` compares parts and leftovers by area, and takes equal parts in the list's order. A sheet that it
  has just added counts as one of the project's. It's one change for undo, and it selects the first part
  that it placed and shows its sheet.
- The last sheet that `f` takes a new one's size from may be cut, but can't be a leftover or stand for
  one. With no such sheet the size is 96" × 48", or 2440 × 1220 when the units are millimeters.
- A part that's too big stays unplaced and adds no sheet. The notice names up to five, in the list's
  order, as in "Too big: A, B, C, D, E and 3 more."
- Of the parts that block the saw, only enough turn red that the rest could be cut. After a wider blade
  is set for a row of three, A and B are red, and C isn't until they part.

### Cutting
- Each project has its own blade and least size of leftover, which start at 1/8 inch and 6 inches. A new
  project starts with the open one's. Changing the blade moves no parts, so they may end up too close.
- A leftover is useful if both of its sides reach that least size. Smaller pieces are listed as scrap.
- Each cut has parts on the fence's side. It may shave off less than a blade's width, and only the wood
  that it removes counts as sawdust. The search doesn't promise the fewest cuts.
- `d` works at any step. `n` or Esc closes its question, and keys other than those and `y` do nothing.
  A sheet that's empty or already cut is refused without asking.

### Projects and undo
- A copy has the blade and least size that its original is set to now, even on a sheet that was cut with
  others. It's offered the original's name with " copy" after it. The notice is like "Copied Bookcase.",
  and adds "It has a new sheet in place of each leftover." if the original took one, cut or not.
- Deleting a project returns the leftovers that it took and didn't cut.
- Undo doesn't go back past the start of the run. A copy, or marking a sheet as cut, is one change.

### The screen and the printed list
- A length that's too long for its row on the screen ends in an ellipsis. One that's being typed scrolls.
- In a picture, a caption that would touch another moves to a free row of its shape, is shortened to
  its label, or is left out. The selected part's label is always there.
- A key with Alt opens and closes nothing, even Alt-Esc, which is two Escs that are sent together.
- "To buy:" has a line for each material and size, in the order and spelling of its first such sheet.
  48 × 96 isn't the same size as 96 × 48, since its grain runs the other way.
- `p` writes "PROJECT cuts.txt", and replaces an earlier list of that name. If the name is over 100 bytes
  or has a slash, a backslash or a NUL, its file has the first 100 bytes with a hyphen for each of those,
  a space, and the whole name's SHA-256 in hex. Underscores before that bring it to at least 101 bytes,
  so that it's never the file of a name that fits.

### Opening and saving
- Only one window can have a shop open, though `--print` still works. A damaged shop.json is refused and
  left alone.
- Where the folder has no shop.json, or doesn't exist, the screen begins a new shop, which writes no file
  until it's changed. `--print` there says "there's no shop in FOLDER" on standard error, and exits with 1.
- In a project that was saved before parts had materials, an unplaced part gets that of the project's
  first sheet, or "plywood" if there's none.
- Changes are saved within about 200 ms. A save that fails is tried again, even if its change is undone.
  While shop.json holds what something else wrote, every save fails, but a change to its spacing alone
  doesn't count. A missing shop.json is written afresh at the next change, and a missing folder only as
  the program ends.
- If the last save fails, the exit is 1, or by the signal that ended the program. Another Ctrl-C or
  signal doesn't stop that save.
