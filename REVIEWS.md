# Reviews

## 2027-01-09, after copying a project (4d90246)
One small bug, in the name of the printed list. No wrong cut, lost project or panic was found.

### What was tried
All of it was typed into the built program, on a terminal.
- 300 random shops, each with about 200 commands and several restarts, on screens from 1 × 1 to
  160 × 50. A separate model followed about 29,000 printed cuts, judged every "Can't be cut", and
  counted "To buy:". In each shop three projects were copied, compared with their originals, and undone.
- Copies of copies, of cut sheets and of leftovers, repeated names, and names that are long, pasted,
  not in English or like a path. Other keys during `d`'s question, and resizing the window.
- A signal or a closed terminal just after copying, a second window, and a shop.json that's cut short,
  replaced, deleted or reached through a link.
- Lengths from 0.1 mm to 100 meters. `f` took under 0.1 seconds on 300 mixed parts, and under 2 on 999.
  With 22 projects of 999 parts, 300 nudges took 3 seconds and 800 MB.

### Bugs
1. **Printing a copy replaces its original's list, if the name is long.** It takes 100 bytes, which is
   100 letters in English, about 55 in Russian or 34 in Chinese.
   - Input: in a new shop, rename the project (`o`, `e`) to
     `Книжный шкаф для гостиной, левая секция с дверцами и полками`. Add a part of 24 × 11, and press `f`
     and `p`. Press `o`, `c` and Enter, which takes the offered name. Change A's length to 26, and press `p`.
   - Right answer: two files, and the original's still says 24". The names differ, and NOTES.md says
     that `p` writes "PROJECT cuts.txt", and replaces an earlier list "of that name".
   - What it did: both went to `Книжный шкаф для гостиной, левая секция с дверцами и по cuts.txt`, which
     now says 26". There was no warning. The original project is unharmed, and can be printed again.

### For the owner to decide
Each of these was seen, and may be what you want. The most harmful comes first.
1. **Should a bare fraction be refused when the units are millimeters?** Press `m`, and give the blade
   as `1/8`. It's taken as 0.125mm, and shown so. `f` then puts four parts of 609 × 300 in a row on a
   2440 sheet. With a real 1/8" blade, the last would come out 5.5 mm short.
2. **Should a copy buy a sheet in the size of a leftover?** This is NOTES.md's open question. Its list
   says to buy `1 sheet of birch, 23 5/8" × 11"`, even while a leftover that would do is on the rack.
   A leftover that held no part is copied too. `f` then fills that one first, so one part of 20 × 10 made
   the list ask for 96" × 36 7/8", with 23 5/8" × 11" on the rack. `X` and `f` mend it, as README.md says.
3. **Should the list of projects tell them apart, or `x` ask first?** A copy may have its original's
   name, and a name of 55 letters hides both " copy" and "(open)". `x` deletes at once, and a second `x`
   deletes the next project too. The notice mentions one `u`, which brings back only the second. After
   quitting, the other is gone for good.
4. **Should `p` warn before it replaces another project's list?** Projects of one name share a file.
5. **Should `f` try a full sheet before it says "Too big"?** Add a 24 × 24 offcut of birch with `s`, and
   a birch part of 72 × 11. `f` says "Too big: A.", since a new sheet is like the last one.
6. **When should a missing shop.json be "written afresh"?** Today it's at the next change, so deleting
   the file and then quitting leaves no shop, and no warning. If the whole folder has gone, saving fails
   with a warning, and the text is printed at the end.
7. **Should shop.json be allowed to be a link to a file in another folder?** The program won't start,
   and says only "access is denied". A link to the whole folder works.
