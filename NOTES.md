# Notes

## Rules that must always hold
1. Every listed cut crosses its whole piece without touching a part.
2. Following the fence settings gives me every part, at exactly the size I entered.
3. Parts, leftovers and sawdust add up exactly to the area of the sheet.
4. A part with a required grain direction is never turned across the grain.
5. I'm only told that a layout can't be cut if it really can't, and the parts shown are the cause.
6. A leftover is kept once and used once.
7. My saved work is never lost or half written.
8. Enter never blocks the saw when the part has a place on that sheet that wouldn't.
9. No sheet is marked as cut until I've said yes.
10. A shop.json that something else has changed is left alone.
11. A part only ever lies on a sheet of its own material.
12. `f` moves no part that had a place, and every sheet that it puts a part on can be cut.
13. Copying changes no project that I already have, and a later change to the copy never reaches the
    original.
14. A copy has every part of the original, with the same size, grain and material.
15. A key with Alt never changes my shop or throws away a form.
16. A fraction is never taken as millimeters unless I wrote mm.
17. When the program ends, my work is in the shop's folder, unless it was killed outright or can't
    write there.

## Other rules
- A length is a whole number of 320ths of a millimeter, up to 100 meters, which covers 64ths of an inch
  and tenths of a millimeter.
- In a length, a hyphen is accepted only singly, with a digit touching each side, as in `24-1/8`.
  `24 - 1/8` is refused as unreadable.
- In millimeters, a fraction or mixed number with no unit is refused with `add " or mm to a fraction`,
  whatever its size. The hint for an unreadable length then has no fraction in it.
- A length that isn't a whole number of 64ths is shown in millimeters, even when the units are inches.
- The grain runs from left to right, along a sheet's length. A leftover keeps that direction even if
  it's wider than it's long. A new part's grain runs along its length unless you say otherwise.
- Two materials are the same if they differ only in the case of A to Z. A leftover keeps its sheet's.
- A new part is offered the material of the last part in the list, or else of the sheet that's shown,
  or else "plywood".
- In a project that was saved before parts had materials, a placed part has its sheet's. An unplaced
  one has that of the project's first sheet, or "plywood" if there's none. The file is only rewritten
  once something changes.
- One form adds up to 999 copies of a part. A part's letter never changes, but a deleted part's is
  used again.
- Enter takes the highest place, and of those the leftmost, at which the whole sheet can be cut. It
  turns the part only if there's no such place unturned and its grain allows, and moves no other part.
- If no place can be cut, Enter takes the highest and leftmost free one, unturned if it can, and says
  "No place here can be cut." With no room at all, the part lands in the top left corner, since parts
  may overlap while they're arranged.
- Enter refuses a sheet of another material before it looks at anything else, as in "That part is
  lauan, and this sheet is birch." Going on to the next part, it skips other materials, and says "No
  more parts of this material." if only those are left.
- `f` takes the unplaced parts by area, largest first, and in the list's order on a tie. Each goes
  where Enter would put it, on the first of these that's of its material and can take it:
  1. The project's first uncut sheet on which it has a place that can be cut, even one just added.
  2. The smallest leftover on the rack, by area, and the earliest on a tie.
  3. A new sheet like the project's last of that material that didn't come from the rack, cut or not.
     One that stands for a leftover in a copy doesn't count. With no such sheet it's 96" × 48", or
     2440 × 1220 when the units are millimeters.
- A part that fits none of those stays unplaced and adds no sheet. The notice names up to five, in the
  list's order, as in "Too big: A, B, C, D, E and 3 more."
- `f` selects the first part that it placed, and shows its sheet. One undo takes it all back. Filling
  a project of 300 parts in all takes under two seconds.
- "To buy:" counts the sheets that hold a part, aren't cut and didn't come from the rack, by material
  and size. Each line has the order and spelling of its first such sheet. 48 × 96 isn't the same size
  as 96 × 48, since its grain runs the other way.
- Of the parts that block the saw, only enough turn red that the rest could be cut. After a wider blade
  is set for a row of three, A and B are red, and C isn't until they part.
- An arrow goes to the next stop that's free, or to the nearest if none is. The stops are the sheet's
  edges, a blade's width from another part, and in line with one. A nudge is 1/4 inch or 5 mm.
- A key that would move or delete a part on another sheet only shows that sheet. Enter brings the part
  to the sheet that's shown.
- Changing a part takes it off its sheet if it no longer fits there, its grain forbids it or it's now
  of another material.
- The blade starts at 1/8 inch. Changing it moves no parts, so they may end up too close.
- A leftover is useful if both of its sides reach a size that the woodworker sets, which starts at
  6 inches. Smaller pieces are listed as scrap.
- Each project has its own blade and least size of leftover. A new one starts with the open one's,
  and a copy with those that its original is set to now, even on a sheet that was cut with others.
- A copy has the original's parts, letters, places, sheets and orders of cuts, and nothing in it is
  marked as cut. It's offered the original's name with " copy" after it. Names may repeat.
- A copy opens on its first part and its first sheet, and the project that was open comes next in the
  list. The notice begins like "Copied Bookcase." One undo takes the copy away.
- Copying leaves the rack alone. Where the original has a leftover, cut or not, the copy has a new sheet
  of that size, and the notice adds "It has a new sheet in place of each leftover." Removing that sheet
  or deleting the copy puts nothing on the rack, and neither `f` nor `s` takes its size for a new sheet.
- A cut may shave off less than a blade's width. Only the wood that it removes counts as sawdust.
- Each cut has parts on the fence's side. The search doesn't promise the fewest cuts.
- At any step, `d` asks before it marks a sheet as cut, and says how many leftovers that keeps. Only `y`
  goes ahead, `n` or Esc closes the question, and other keys do nothing. A sheet that's empty or already
  cut is refused without asking. One undo takes the marking back.
- A sheet that's marked as cut can't change, nor can its parts, and it keeps the blade it was cut with.
- Deleting a project returns the leftovers that it took and didn't cut.
- A length that's too long for its row on the screen ends in an ellipsis. One that's being
  typed scrolls.
- In a picture, a caption that would touch another moves to a free row of its shape, is shortened to
  its label, or is left out. The selected part's label is always there.
- A key with Alt opens and closes nothing, even Alt-Esc, which is two Escs that are sent together.
- Undo goes back 200 changes, and not past the start of the run.
- Changes are saved within about 200 ms, unless the program is suspended. A save that fails is tried
  again, even if its change is undone.
- If saving still fails at the end, the shop goes to "shop unsaved N.json" and its text is printed. The
  exit is then 1, or by the signal that ended the program. Another Ctrl-C or signal doesn't stop that save.
- Where the folder has no shop.json, or doesn't exist, `--print` prints nothing, says "there's no shop
  in FOLDER" on standard error, exits with 1 and creates nothing. The screen begins a new shop there.
- Only one copy of the program can have a shop open, though `--print` still works. A damaged
  shop.json is refused and left alone.
- If something else changes shop.json while the shop is open, the file is left alone, and saving fails
  until the program is started again. A change to its spacing alone doesn't count.
- A shop.json that this run has read or saved, and that has gone missing, is written afresh at the next
  change or as the program ends. If its folder has gone too, saving fails until the end, when that's
  made again. A new shop that was never changed writes no file.
- `p` writes "PROJECT cuts.txt", and replaces an earlier list of that name. Projects whose names differ
  get different files, and projects of one name share one.
- If a name is over 100 bytes or has a slash, a backslash or a NUL, its file has the first 100 bytes with
  a hyphen for each of those, a space, and the whole name's SHA-256 in hex. Underscores before that bring
  it to at least 101 bytes, so that it's never the file of a name that fits.
