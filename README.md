# Plywood Cutting Layout
Slide a project's parts around sheets of plywood in a terminal. You get an order of edge-to-edge saw
cuts with their fence settings, or see which parts make that impossible. Useful leftovers are kept
for the next project.

```
╭ My project ────────────────╮╭ Sheet 1 of 1: plywood 96" × 48" ───────────────╮
│A side       72" × 11 1/4" 1││┌──────────────────────────────────┬───────────┐│
│B side       72" × 11 1/4" 1│││              A side              │       ╌╌╌ ││
│C shelf      30 1/2" × 11" 1│││          72" × 11 1/4"           │  ╌╌╌      ││
│D shelf      30 1/2" × 11" 1││├──────────────────────────────────┤         ╌╌││
│E shelf      30 1/2" × 11" 1│││              B side              │    ╌╌╌    ││
│                            │││          72" × 11 1/4"           │╌╌         ││
│                            ││├──────────────┬──────────────┏━━━━━━━━━━━━━━┓ ││
│                            │││   C shelf    │   D shelf    ┃   E shelf    ┃ ││
│                            ││├──────────────┴──────────────┗━━━━━━━━━━━━━━┛╌││
```

## Running it
    stet build
    tmp/main                   # saves as you work, in ~/plywood-shop
    tmp/main --shop garage     # uses another folder
    tmp/main --print           # prints the open project's cuts

1. Press `s` to add a sheet, and `a` to enter parts. In a form, Enter goes on, and a blank field takes
   the gray value. Write lengths like `23 1/2`, `23.5` or `600mm`.
2. Enter places the selected part, and then the next. Tab picks another. The arrows slide it until it
   snaps, Shift-arrows nudge it, and `r` turns it. Parts that block the saw turn red.
3. `c` steps through the cuts, with the pieces left after each. `t` tries another order, and `p`
   writes the list to a text file in the shop's folder.
4. When you've cut the sheet, `d` on that screen puts its leftovers on the rack. In any project, `w`
   takes one off the rack as a sheet.

`o` lists projects, `b` sets the blade, `m` switches units, `u` undoes, `?` lists the keys, and `q`
quits. A fence setting is the distance from the blade to the named edge. To crosscut a narrow strip,
set a stop block on a sled to that distance, since the fence alone can kick it back.

## What's proved
For every sheet, blade and layout:
- **Every listed cut crosses its whole piece without touching a part.** It cuts a piece that the
  earlier cuts left, and yields the pieces that its fence setting and the blade's width make.
- **Every part on a sheet that can be cut comes out at exactly the size that was entered.**
- **Parts, leftovers and sawdust add up exactly to the area of the sheet.** Leftovers here include
  scrap. The pieces and the sawdust also add up after each cut.
- **A part with a required grain direction is never turned across the grain,** and never hangs over
  its sheet. A saved file is checked for both as it's read.
- **A layout is refused only for a group of parts that no straight cut can divide.**
- Marking a sheet as cut works only once. A leftover leaves the rack when it becomes a sheet, and
  removing that sheet puts it back only if it's uncut.

## What's only tested
- That the search comes to an end, that every part it blames is needed to block the saw, and that the
  rest could be cut. It's compared with trying every cut, and its steps are followed on a grid of
  squares.
- Snapping, which leftovers are worth keeping, what goes on the rack, deleting a project and undo.
- Reading and showing lengths, the pictures, the wording of the steps and the keys.
- Saving, including a power cut, a full disk and a second copy of the program.
- Size: test/large.py runs sheets of 999 parts. A key takes about 6 ms on a grid of them, and half a
  second on the worst layout that was tried.
