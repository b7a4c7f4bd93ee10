# Plywood Cutting Layout
Slide a project's parts around sheets of plywood in a terminal. You get an order of edge-to-edge saw
cuts with their fence settings, or see which parts make that impossible. Useful leftovers are kept
for the next project.

```
╭ My project ────────────────╮╭ Sheet 1 of 1: plywood 96" × 48" ───────────────╮
│A side       72" × 11 1/4" 1││┌──────────────────────────────────┬───────────┐│
│B side       72" × 11 1/4" 1│││              A side              │       ╌╌╌ ││
│C shelf      30 1/2" × 11" 1│││          72" × 11 1/4"           │  ╌╌╌      ││
│D shelf      30 1/2" × 11" 1││├──────────────────────────────────┤         ╌╌││
│E shelf      30 1/2" × 11" 1│││              B side              │    ╌╌╌    ││
│                            │││          72" × 11 1/4"           │╌╌         ││
│                            ││├──────────────┬──────────────┏━━━━━━━━━━━━━━┓ ││
│                            │││   C shelf    │   D shelf    ┃   E shelf    ┃ ││
│                            ││├──────────────┴──────────────┗━━━━━━━━━━━━━━┛╌││
```

## Running it
    stet build
    tmp/main                   # saves as you work, in ~/plywood-shop
    tmp/main --shop garage     # uses another folder
    tmp/main --print           # prints the open project's cuts

1. Press `s` to add a sheet, and `a` to enter parts. In a form, Enter goes on, and a blank field takes
   the gray value. Write lengths like `23 1/2"`, `23.5` or `600mm`. A number with no unit is in the units
   that are in use, but in millimeters a fraction has to have `"` or `mm`. A part has a material, and
   only goes on sheets of that material.
2. `f` places all of the unplaced parts, largest first. It uses the project's sheets, then the smallest
   leftover on the rack that will do, and then adds new sheets, so you needn't add any yourself.
3. Or Enter places the selected part where the sheet can still be cut, and then the next of that
   material. Tab picks another. The arrows slide it until it snaps, Shift-arrows nudge it, and `r`
   turns it. Parts that block the saw turn red.
4. `c` steps through the cuts, with the pieces left after each. `t` tries another order, and `p`
   writes the list to a text file in the shop's folder. The list begins with the sheets to buy.
5. When you've cut the sheet, press `d` on that screen, and `y` when it asks. That puts its leftovers
   on the rack. In any project, `w` takes one off the rack as a sheet.
6. To build a project again, press `o`, select it and press `c`. The copy has its parts and its layout,
   with nothing marked as cut, so you can change any of it.

`o` lists projects, `b` sets the blade, `m` switches units, `u` undoes, `?` lists the keys, and `q`
quits. A fence setting is the distance from the blade to the named edge. To crosscut a narrow strip,
set a stop block on a sled to that distance, since the fence alone can kick it back.

A key with Alt is never a command, though in a form it may edit the field or move its cursor. A terminal
sends Alt as Esc, so a key that comes within about 50 ms of Esc counts as Alt, and the Esc does nothing.

## Getting back work that wasn't saved
If the screen says "Not saved", as when something else has changed shop.json, you can go on working.
When the program ends, by `q`, Ctrl-C, a signal or a closed window, it writes the whole shop to a new
file in the shop's folder: "shop unsaved 1.json", or the lowest number that's free. It also prints the
text, and says where the file is, or that it couldn't be written.

To get the work back, quit the program and copy that file over shop.json. That replaces whatever
shop.json holds, so move it aside first if you want it too:

    cd ~/plywood-shop
    mv shop.json "shop from elsewhere.json"
    cp "shop unsaved 1.json" shop.json

If shop.json is deleted while the shop is open, it's written again by the time the program ends.

`kill -9` or a power cut leaves no "shop unsaved" file. Nor does a signal other than SIGHUP, SIGINT,
SIGQUIT and SIGTERM, or one that comes while the terminal is frozen and stays so for five seconds.

## Limits
- A change made just before Ctrl-Z isn't saved until the program goes on.
- `f` doesn't promise the fewest sheets. It gives each part the first place that will do, and never
  goes back, so you may do better by hand.
- A shop from before parts had materials opens as it was. Once a change is saved, that older program
  can't open it.
- A leftover can't be used twice, so a copy has a new sheet of the same size in its place, and "To buy:"
  lists that size. To use the rack or a full sheet instead, remove it with `X` and press `f`. A program
  from before copying can't open a shop that has such a sheet.
- Projects of one name share a printed list, as do names that differ only in case, on a disk that ignores
  it. If a name is very long or has a slash, its file's name has a long code to tell it from others. A list
  that an older program printed for such a name has no code, and isn't updated.
- No fence setting is refused for being too wide for your saw. The order "rips first" avoids most wide
  ones.
- Factory edges aren't trimmed, so a part may lie right on one.
- Nothing is rounded, so use 64ths of an inch or tenths of a millimeter. A blade of 0.098 inch is
  refused, and has to be typed as `2.5mm`.
- No key puts an offcut from elsewhere on the rack. One that's added to shop.json by hand is taken as
  real.
- Only undo reopens a cut sheet, so once you quit, it and its parts are fixed for good. A copy
  of the project can still be changed.

## What's proved
**The cuts,** for every sheet, blade and layout:
- Every listed cut crosses its whole piece without touching a part. It cuts a piece that the earlier
  cuts left, and yields the pieces that its fence setting and the blade's width make.
- Every part on a sheet that can be cut comes out at exactly the size that the project has for it.
- Parts, leftovers and sawdust add up exactly to the area of the sheet. Leftovers here include scrap.
  The pieces and the sawdust also add up after each cut.
- No two pieces of a sheet get the same number. The pieces worked out for the screen after a cut are
  the ones that the steps so far leave.
- A step's sentence gives its own fence setting, piece and edge.
- A layout is refused only for groups of parts that no straight cut can divide. Every part in a group
  is needed to block the saw, and the parts that aren't in one could be cut.
- The search comes to an end.

These stop at exact numbers. Writing a number in inches or millimeters, and putting the right steps
on the screen and the page, are only tested.

**The parts:**
- A part with a required grain direction is never turned across the grain, and no part hangs over
  its sheet.
- A part only ever lies on a sheet of its own material, even in a project from before parts had them.
- Moving a part never changes its size, and no two parts of a project have the same letter.
- Short of undo, a sheet that has been cut never changes, nor do its parts. Its plan uses the blade
  that cut it.

These start from the values that a form gives. Reading the form, which spellings are the same material,
and which material an older project's unplaced parts get are only tested.

**Reading a length:**
- A fraction or mixed number is read as millimeters only if it ends in `mm`.

That it's then refused in the right words, that every field reads its length this way, and the number
that comes out are only tested.

**Placing a part,** as Enter does:
- If the part has a place on the sheet at which the whole sheet can be cut, it gets one: the highest,
  and of those the leftmost. It's turned only if there's no such place unturned.
- No other part moves, and it's refused only if the sheet is of another material, the part doesn't fit
  or a cut sheet would change.

Where it lands when there's no such place, the notices, which part comes next, and that Enter passes on
the part and the sheet that you chose, are only tested.

**Filling the sheets,** as `f` does:
- It moves no part that had a place, and every sheet that it puts a part on is uncut and can be cut.
- Every sheet that it adds holds a part.
- It tries every unplaced part. Each goes on the first uncut sheet of its material that has a place for
  it that can be cut.
- With no such sheet, it takes the smallest leftover that can hold the part, and the earliest on a tie.
  With no such leftover, it adds a new sheet. A part is left out only if it's too big for that too.
- "To buy:" has the right total: the number of sheets that hold a part, aren't cut and didn't come from
  the rack. How that total is divided among materials and sizes is only tested.

That the largest parts go first, the size of a new sheet, that a part lies just where Enter would put
it, the notice and what's then selected are only tested. `f` is compared with trying each sheet and
leftover by hand, on generated shops.

**Copying a project:**
- The copy has every part of the original, in the same order, with the same letter, size, grain,
  material and place. It has the original's blade and least size of leftover, and its sheets in order,
  each with its order of cuts. None of them is marked as cut, or counts as from the rack.
- It changes no project that you already have, nor the rack. The copy is open at its first part and
  sheet, the project that was open comes next, and the others keep their order.
- A later change to the copy never reaches the original project. If you give both the same name, their
  printed lists replace each other, since `p` names the file after the project.

That `c` passes on the row that you chose and the name that you typed, the notice, and that `f` and `s`
don't take a copied leftover's size for a new sheet are only tested.

**The rack and the projects,** for every command:
- A sheet is marked as cut only by `y`, in the question that `d` opens. Asking changes nothing, and
  counts the leftovers that a yes would keep. The question's words and its other keys are only tested.
- A sheet can be marked as cut just once. That puts its useful leftovers on the rack, at their true
  sizes and with their grain, and nothing else.
- Only cutting a sheet makes a leftover, and only cutting it or throwing it away loses one. Until then
  it's on the rack or in one project, even if its sheet is removed or that project is deleted.
- A project that isn't open stays as it was until it's deleted, which deletes no other.
- Undo is the exception to these. It puts the whole shop back as it was before the last change.

That a key acts on the row or the sheet that you chose is only tested.

**Saving:**
- The shop is saved only after the program has locked its folder, and read shop.json or found none.
- A shop.json that something else has changed is left alone, even a restored backup. Each save reads the
  file first, and goes ahead only if it's missing, or holds what this window last read, saved or has
  since tried to save. What another program writes between that read and the save can still be lost.
- `--print` prints a list only from a file that it has read, and creates nothing.
- A save is one atomic, synced replacement of the file. Work counts as saved only if that succeeded,
  and whatever isn't saved is tried again as the screen closes.
- If the program then finds that the shop.json it knew is missing, it tries to save, even with no change.
- If that last try fails, and only then, the program tries to write the whole shop to a new file, in a
  way that replaces none.

These trust the library's `io.save`, `io.save_new` and lock. That a read gives the shop that's in the
file, that the lock keeps a second window out, and what the disk holds after a failure are only tested.
So are that each way of ending closes the screen, that the program remembers having read or saved
shop.json and notices that it has gone, and the new file's name.

Claims about results cover the calls that return. It isn't proved that nothing panics.

## What's checked as it runs
A saved file is refused if a part is turned across its grain, is off its sheet, is on a sheet of another
material or has another's letter, or if a length is out of range.

## What's only tested
- The printed list. A model woodworker reads only its words, follows them on generated layouts, and
  has to end up with every part, the listed areas and the leftovers that go on the rack. The screen
  has to give the same steps and pieces, and neither may change with the saw once the sheet is cut.
- Reading and showing lengths, the forms, the pictures, which parts are marked red, and the keys. Every
  ASCII key, arrow and editing key is tried with Alt, on both screens and in each kind of dialog.
- That projects whose names differ get different files for their lists.
- Where a sliding part snaps to, and that undo goes back 200 changes.
- That a saved shop reads back, even an older one, how soon it's saved, and what's kept through a kill,
  a power cut, a failing or full disk, a file that's replaced and a second copy of the program.
- Size: test/large.py runs sheets of 999 parts. A key takes about 10 ms on a grid of them, and up to a
  second on the worst layout that was tried. Enter has to answer within a second on a sheet of 100
  parts that's full of places that can't be cut, and takes a few milliseconds.
- `f` has to fill 300 parts within two seconds. It takes about 10 ms on 300 shelves, and a third of a
  second on the worst project of 300 parts that was tried. It's slower if a sheet already holds hundreds
  more that were arranged by hand to leave places that can't be cut: 300 parts took 2 seconds among 300
  of those, and 45 seconds among 999.
