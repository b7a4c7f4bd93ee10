# Plywood Cutting Layout
A table saw has to cut all the way across a board, so many tight arrangements of parts can't really be
cut. This terminal program lets you lay out a project's parts on sheets of plywood. It then gives you an
order of edge-to-edge cuts with their fence settings, or shows which parts make that impossible. It
keeps useful leftovers on a rack for your next project.

## An example
This lays out the two sides and three shelves of a bookcase. From the top of this project, build the
program, and start it in an empty folder:

    stet build
    mkdir tmp/example
    cd tmp/example
    ../main --shop .

Then type these keys, where ⏎ is Enter. Each `a` opens a form that asks for a part's name, length,
width, grain, quantity and material. A field that you leave blank takes the gray value.

    aside⏎72⏎11 1/4⏎⏎2⏎⏎
    ashelf⏎30 1/2⏎11⏎⏎3⏎⏎
    f

The `f` adds a sheet and places the parts on it. A terminal of 80 columns and 24 rows now shows this:

```
╭ My project ────────────────╮╭ Sheet 1 of 1: plywood 96" × 48" ───────────────╮
│A side       72" × 11 1/4" 1││┏━━━━━━━━━━━━━━━━━━━━━━━━━━━━━━━━━━┓───────────┐│
│B side       72" × 11 1/4" 1││┃              A side              ┃       ╌╌╌ ││
│C shelf      30 1/2" × 11" 1││┃          72" × 11 1/4"           ┃  ╌╌╌      ││
│D shelf      30 1/2" × 11" 1││┗━━━━━━━━━━━━━━━━━━━━━━━━━━━━━━━━━━┛         ╌╌││
│E shelf      30 1/2" × 11" 1│││              B side              │    ╌╌╌    ││
│                            │││          72" × 11 1/4"           │╌╌         ││
│                            ││├──────────────┬──────────────┬────┴─────────┐ ││
│                            │││   C shelf    │   D shelf    │   E shelf    │ ││
│                            ││├──────────────┴──────────────┴──────────────┘╌││
│                            │││  ╌╌╌         ╌╌╌         ╌╌╌         ╌╌╌     ││
│                            │││         ╌╌╌         ╌╌╌         ╌╌╌         ╌││
│                            │││    ╌╌╌         ╌╌╌         ╌╌╌         ╌╌╌   ││
│                            ││└──────────────────────────────────────────────┘│
│                            ││                                                │
│                            ││                                                │
│                            ││                                                │
│                            ││                                                │
│                            ││                                                │
│                            ││↔ grain · blade 1/8"                            │
│A is plywood                ││Can be cut, in 8 cuts. Press c to see how.      │
╰────────────────────────────╯╰────────────────────────────────────────────────╯
A side 72" × 11 1/4" · grain along its length · sheet 1 at 0", 0"
Placed 5 parts. Took 0 leftovers and added 1 sheet.
```

Press `p` to write the list of cuts, and `q` to quit. The folder now holds shop.json, which has your
work, and "My project cuts.txt", which begins like this:

```
My project

To buy:
  1 sheet of plywood, 96" × 48"

Sheet 1 of 1: plywood 96" × 48"
Blade 1/8". The grain runs from left to right.
```

A picture of the sheet comes next, and then the steps. This is the first of them:

```
1.  Fence at 33 3/4". Rip piece 1 (96" × 48"), top edge to the fence.
    At the fence: piece 2, 96" × 33 3/4", with A B C D E
    Beyond: leftover 3, 96" × 14 1/8"
    Pieces still to cut: 2
```

A fence setting is the distance from the blade to the named edge. To crosscut a narrow strip, set a stop
block on a sled to that distance, since the fence alone can kick it back.

## Using it
Your projects and your rack of leftovers are called a shop. The program saves it as you work, in
~/plywood-shop, unless you name another folder with `--shop`. With `--print`, it prints the open
project's cuts and exits.

1. Press `a` to enter parts, and `s` to add a sheet. Write lengths like `23 1/2"`, `23.5` or `600mm`. A
   number with no unit is in the units that are in use, but in millimeters a fraction has to have `"` or
   `mm`. A part has a material, and only goes on sheets of that material.
2. Press `f` to place all of the unplaced parts, largest first. It uses the project's sheets, then the
   smallest leftover on the rack that will do, and then adds new sheets, so you needn't add any yourself.
3. To arrange parts by hand, press Enter. That places the selected part where the sheet can still be cut,
   and then the next of that material. Tab picks another. The arrows slide it until it snaps,
   Shift-arrows nudge it, and `r` turns it. Parts that block the saw turn red.
4. Press `c` to step through the cuts, with the pieces left after each. There, `t` tries another order.
   Press `p` to write the list to a text file in the shop's folder.
5. When you've cut the sheet, press `d` on that screen, and `y` when it asks. That puts its leftovers
   on the rack. In any project, `w` takes one off the rack as a sheet.
6. To build a project again, press `o`, select it and press `c`. The copy has its parts and its layout,
   with nothing marked as cut, so you can change any of it.

You can also press `o` to start, open or delete a project, `b` to set the blade, `m` to switch units,
`u` to undo, `?` to list the keys, and `q` to quit.

A key with Alt is never a command, though in a form it may edit the field or move its cursor. A terminal
sends Alt as Esc, so a key that comes within about 50 ms of Esc counts as Alt, and the Esc does nothing.

## Getting back work that wasn't saved
If the screen says "Not saved", as when something else has changed shop.json, you can go on working.
When the program ends, by `q`, Ctrl-C, a signal or a closed window, it writes the whole shop to a new
file in the shop's folder: "shop unsaved 1.json", or the lowest number that's free. It also prints the
text, and says where the file is, or that it couldn't be written.

To get the work back, quit the program and copy that file over shop.json. That replaces whatever
shop.json holds, so move it aside first if you want it too:

    cd ~/plywood-shop
    mv shop.json "shop from elsewhere.json"
    cp "shop unsaved 1.json" shop.json

If shop.json is deleted while the shop is open, it's written again by the time the program ends.

`kill -9` or a power cut leaves no "shop unsaved" file. Nor does a signal other than SIGHUP, SIGINT,
SIGQUIT and SIGTERM, or one that comes while the terminal is frozen and stays so for five seconds.

## Limits
These concern laying out and cutting.
- `f` doesn't promise the fewest sheets. It gives each part the first place that will do, and never
  goes back, so you may do better by hand.
- `f` adds sheets like the last of that material, so a small one can make a part "Too big".
- `f` is slow if a sheet already holds hundreds of parts that were arranged by hand to leave places that
  can't be cut. Placing 300 parts took 2 seconds among 300 of those, and 45 seconds among 999.
- No fence setting is refused for being too wide for your saw. The order "rips first" avoids most wide
  ones.
- Factory edges aren't trimmed, so a part may lie right on one.
- Nothing is rounded, so use 64ths of an inch or tenths of a millimeter. A blade of 0.098 inch is
  refused, and has to be typed as `2.5mm`.
- `p` doesn't warn that a sheet can't be cut. The list itself says so.
- `d` keeps the leftovers of the order that's shown, which may not be the one that was printed.
- Only undo reopens a cut sheet, so once you quit, it and its parts are fixed for good. A copy
  of the project can still be changed.

These concern projects and the rack.
- `x` deletes a project or a leftover without asking, and each nudge uses one of undo's 200 changes.
- A very long name or material can hide "(open)" or a size.
- A leftover can't be used twice, so a copy has a new sheet of the same size in its place, and "To buy:"
  lists that size. To use the rack or a full sheet instead, remove it with `X` and press `f`.
- No key puts an offcut from elsewhere on the rack. One that's added to shop.json by hand is taken as
  real.

These concern the files.
- shop.json can't be a link to a file in another folder, and its lengths are in 320ths of a millimeter.
- A change made just before Ctrl-Z isn't saved until the program goes on.
- A shop from before parts had materials opens as it was. Once a change is saved, that older program
  can't open it. A program from before copying can't open a shop with a copy of a project that used a
  leftover.
- Projects of one name share a printed list, as do names that differ only in case, on a disk that ignores
  it. If a name is very long or has a slash, its file's name has a long code to tell it from others. A list
  that an older program printed for such a name has no code, and isn't updated.

## What's proved
`stet prove` proves these for every input. They cover the calls that return, so it isn't proved that
nothing panics. They're about exact values inside the program. How keys become those values, and how
the values reach the screen and the page, is under "What's only tested".

**The cuts** keep these rules, for every sheet, blade and layout.
- Every listed cut crosses its whole piece without touching a part. It cuts a piece that the earlier
  cuts left, and yields the pieces that its fence setting and the blade's width make.
- Every part on a sheet that can be cut comes out at exactly the size that the project has for it.
- Parts, leftovers and sawdust add up exactly to the area of the sheet. Leftovers here include scrap.
  The pieces and the sawdust also add up after each cut.
- No two pieces of a sheet get the same number. The pieces worked out for the screen after a cut are
  the ones that the steps so far leave.
- A step's sentence is made from its own fence setting, piece and edge.
- A layout is refused only for groups of parts that no straight cut can divide. Every part in a group
  is needed to block the saw, and the parts that aren't in one could be cut.
- The search comes to an end.

**The parts** keep these.
- A part with a required grain direction is never turned across the grain, and no part hangs over
  its sheet.
- A part only ever lies on a sheet of its own material, even in a project from before parts had them.
- Moving a part never changes its size, and no two parts of a project have the same letter.
- Short of undo, a sheet that has been cut never changes, nor do its parts. Its plan uses the blade
  that cut it.
- A length with a fraction in it is read as millimeters only if it ends in `mm`.

**Placing a part,** as Enter does, keeps these.
- If the part has a place on the sheet at which the whole sheet can be cut, it gets one: the highest,
  and of those the leftmost. It's turned only if there's no such place unturned.
- No other part moves, and it's refused only if the sheet is of another material, the part doesn't fit
  or a cut sheet would change.

**Filling the sheets,** as `f` does, keeps these.
- It moves no part that had a place, and every sheet that it puts a part on is uncut and can be cut.
- Every sheet that it adds holds a part.
- It tries every unplaced part. Each goes on the first uncut sheet of its material that has a place for
  it that can be cut.
- With no such sheet, it takes the smallest leftover that can hold the part, and the earliest on a tie.
  With no such leftover, it adds a new sheet. A part is left out only if it's too big for that too.
- The counts that are worked out for "To buy:" add up to the number of sheets that hold a part, aren't
  cut and didn't come from the rack.

**Copying a project** keeps these.
- The copy has every part of the original, in the same order, with the same letter, size, grain,
  material and place. It has the original's blade and least size of leftover, and its sheets in order,
  each with its order of cuts. None of them is marked as cut, or counts as from the rack.
- It changes no project that you already have, nor the rack. The copy is open at its first part and
  sheet, the project that was open comes next, and the others keep their order.
- A later change to the copy never reaches the original project.

**The rack and the projects** keep these, whatever the command.
- A sheet is marked as cut only by `y`, in the question that `d` opens. Asking changes nothing, and
  counts the leftovers that a yes would keep.
- A sheet can be marked as cut just once. That puts its useful leftovers on the rack, at their true
  sizes and with their grain, and nothing else.
- Only cutting a sheet makes a leftover, and only cutting it or throwing it away loses one. Until then
  it's on the rack or in one project, even if its sheet is removed or that project is deleted.
- A project that isn't open stays as it was until it's deleted, which deletes no other.
- Undo is the exception to these. It puts the whole shop back as it was before the last change.

**Saving** keeps these, if the library's `io.save`, `io.save_new` and lock do what they promise.
- The shop is saved only after the program has locked its folder, and read shop.json or found none.
- A shop.json that something else has changed is left alone, even a restored backup. Each save reads the
  file first, and goes ahead only if it's missing, or holds what this window last read, saved or has
  since tried to save. What another program writes between that read and the save can still be lost.
- `--print` prints a list only after it has read a file, and creates nothing.
- A save is one atomic, synced replacement of the file. Work counts as saved only if that succeeded,
  and whatever isn't saved is tried again as the screen closes.
- If the program then finds that the shop.json it knew is missing, it tries to save, even with no change.
- If that last try fails, and only then, the program tries to write the whole shop to a new file, in a
  way that replaces none.

## What's checked as it runs
A saved file is refused if a part is turned across its grain, is off its sheet, is on a sheet of another
material or has another's letter, or if a length is out of range.

## What's only tested
`stet test --scripts` runs the tests.
- **The printed list and the steps on the screen** are tested. A model woodworker reads only the list's
  words, follows them on generated layouts, and has to end up with every part, the listed areas and the
  leftovers that go on the rack. The screen has to give the same steps and pieces, and neither may
  change with the saw once the sheet is cut. Tests also check how "To buy:" is divided among materials
  and sizes, and that projects whose names differ get different files.
- **Lengths and forms** are tested. That covers the number that's read from a length, how one is written
  in inches or millimeters, the words that refuse one, and that every field reads its answer rightly. It
  also covers which spellings are the same material.
- **The keys and the screen** are tested. That covers the pictures, the notices, which parts turn red,
  and that a key acts on the part, sheet or row that you chose, with the name that you typed. It also
  covers the words and other keys of `d`'s question, and that undo goes back 200 changes. Every ASCII
  key, arrow and editing key is tried with Alt, on both screens and in each kind of dialog.
- **Placing by hand** is tested for where a sliding part snaps to, where Enter puts a part that has no
  place that can be cut, and which part comes next.
- **Filling** is compared with trying each sheet and leftover by hand, on generated shops. That checks
  that the largest parts go first, that each lies just where Enter would put it, and the size of a new
  sheet. Other tests check what's then selected, and that `f` and `s` don't take a copied leftover's size
  for a new sheet.
- **Reading and saving the shop** are tested. A saved shop has to read back, and an older one's unplaced
  parts have to get the right material. Tests check how soon it's saved, that the lock keeps a second
  window out, and what's kept through a kill, a power cut, a failing or full disk and a replaced file.
  They also check that each way of ending closes the screen, that the program remembers having read or
  saved shop.json and notices that it has gone, and the name of the file for unsaved work.
- **Speed** is tested by test/large.py, on sheets of up to 999 parts. A key takes about 10 ms on a grid
  of them, and up to a second on the worst layout that was tried. Enter has to answer within a second on
  a sheet of 100 parts that's full of places that can't be cut, and takes a few milliseconds. `f` has to
  fill 300 parts within two seconds. It takes about 10 ms on 300 shelves, and a third of a second on the
  worst project of 300 parts that was tried.

## Finding your way in the code
NOTES.md has the rules that a change has to keep. In src/, main.stet reads the options, window.stet runs
the terminal, and saving.stet decides what storage.stet may write. The views turn keys into the commands
of app.stet, which change the shop and its projects. planner.stet searches for the cuts.

A module's tests are beside it. Those in src/screen_tests/ type into the screen, those in
src/program_tests/ run the whole program on a simulated machine, and those in test/ run the built one.
