# Reviews

## 2027-01-09, after copying a project (4d90246)
One small bug, in the name of the printed list. No wrong cut, lost project or panic was found.

### What was tried
All of it was typed into the built program, on a terminal.
- 300 random shops, each with about 200 commands and several restarts, on screens from 1 × 1 to
  160 × 50. A separate model followed about 29,000 printed cuts, judged every "Can't be cut", and
  counted "To buy:". In each shop three projects were copied, compared with their originals, and undone.
- Copies of copies, of cut sheets and of leftovers, repeated names, and names that are long, pasted,
  not in English or like a path. Other keys during `d`'s question, and resizing the window.
- A signal or a closed terminal just after copying, a second window, and a shop.json that's cut short,
  replaced, deleted or reached through a link.
- Lengths from 0.1 mm to 100 meters. `f` took under 0.1 seconds on 300 mixed parts, and under 2 on 999.
  With 22 projects of 999 parts, 300 nudges took 3 seconds and 800 MB.

### Bugs
1. **Printing a copy replaces its original's list, if the name is long.** It takes 100 bytes, which is
   100 letters in English, about 55 in Russian or 34 in Chinese.
   - Input: in a new shop, rename the project (`o`, `e`) to
     `Книжный шкаф для гостиной, левая секция с дверцами и полками`. Add a part of 24 × 11, and press `f`
     and `p`. Press `o`, `c` and Enter, which takes the offered name. Change A's length to 26, and press `p`.
   - Right answer: two files, and the original's still says 24". The names differ, and NOTES.md says
     that `p` writes "PROJECT cuts.txt", and replaces an earlier list "of that name".
   - What it did: both went to `Книжный шкаф для гостиной, левая секция с дверцами и по cuts.txt`, which
     now says 26". There was no warning. The original project is unharmed, and can be printed again.

### For the owner to decide
Each of these was seen, and may be what you want. The most harmful comes first.
1. **Should a bare fraction be refused when the units are millimeters?** Press `m`, and give the blade
   as `1/8`. It's taken as 0.125mm, and shown so. `f` then puts four parts of 609 × 300 in a row on a
   2440 sheet. With a real 1/8" blade, the last would come out 5.5 mm short.
2. **Should a copy buy a sheet in the size of a leftover?** This is NOTES.md's open question. Its list
   says to buy `1 sheet of birch, 23 5/8" × 11"`, even while a leftover that would do is on the rack.
   A leftover that held no part is copied too. `f` then fills that one first, so one part of 20 × 10 made
   the list ask for 96" × 36 7/8", with 23 5/8" × 11" on the rack. `X` and `f` mend it, as README.md says.
3. **Should the list of projects tell them apart, or `x` ask first?** A copy may have its original's
   name, and a name of 55 letters hides both " copy" and "(open)". `x` deletes at once, and a second `x`
   deletes the next project too. The notice mentions one `u`, which brings back only the second. After
   quitting, the other is gone for good.
4. **Should `p` warn before it replaces another project's list?** Projects of one name share a file.
5. **Should `f` try a full sheet before it says "Too big"?** Add a 24 × 24 offcut of birch with `s`, and
   a birch part of 72 × 11. `f` says "Too big: A.", since a new sheet is like the last one.
6. **When should a missing shop.json be "written afresh"?** Today it's at the next change, so deleting
   the file and then quitting leaves no shop, and no warning. If the whole folder has gone, saving fails
   with a warning, and the text is printed at the end.
7. **Should shop.json be allowed to be a link to a file in another folder?** The program won't start,
   and says only "access is denied". A link to the whole folder works.

## 2027-01-09, a second look (3cf16b1)
Two more bugs, both in keys that the terminal sends. The first can overwrite or delete a part without a
word. No wrong cut or panic was found. The bug and the questions above are still open.

### What was tried
This looked where the review above didn't, in the built program, on a terminal.
- A separate model of the whole shop followed about 147,000 random commands, in 800 runs on 200 shops,
  and matched shop.json after every run. It covers where Enter and `f` put each part, snapping, nudging,
  turning, changing parts, letters, the rack, the list of projects and undo. Undo's limit of 200 holds too.
- Shops that three earlier builds had saved, and those builds on a shop that this one had saved.
- Pasted lengths in 34 spellings, names with control characters or broken UTF-8, keys with Alt or Ctrl,
  the keypad, and suspending the program.
- Piping the program into itself, odd folders for `--shop`, a folder that's replaced while it's open,
  files edited by hand, and getting 1,000 parts back from the text that's printed when saving fails.

### Bugs
1. **Alt-Backspace in a form throws the form away, and changes the part that's selected behind it.**
   In a shell, that key deletes a word, so it's a natural way to mend a slip.
   - Input: in a new shop, add "side", 72 × 11, and press `f`. Press `a`, type `dvider`, and press
     Alt-Backspace (the bytes 1b 7f). Go on with `divider`, `20` and `10`, each with Enter, and press
     Enter three more times.
   - Right answer: the form stays open, whether the key deletes the word or does nothing. A is still
     the side, and the new part is B, as it is with Ctrl-W. Nobody pressed Esc, and adding a part
     shouldn't change another.
   - What it did: the key closed the form and took A off its sheet, with no notice. The letters after it
     ran as commands, so the saved project has one part, `A r 20" × 10"`, and the side is gone. Typing
     `fixed shelf` instead deletes A. Three `u`s mend the first case, but not after quitting.
   - Alt-F and Alt-B, which move by words in a shell, also close the form. Alt-F then fills the sheets.
2. **A change just before Ctrl-Z isn't saved while the program is suspended.** This is a small one,
   since Ctrl-Z has to come within 200 ms.
   - Input: start the program from a shell, with a part of 72 × 11 on a sheet. Change its length to 74
     with `e`, and press Ctrl-Z 0.15 seconds after the last Enter. Two seconds later, run `--print`.
   - Right answer: 74". NOTES.md says that "Changes are saved within about 200 ms."
   - What it did: it printed the cuts for 72", with no warning. `fg` or closing the terminal saves the
     change, but after `kill -9` it was lost.

### For the owner to decide
Each of these was seen, and may be what you want. The most harmful comes first.
1. **Should work that can't be saved go to a second file?** Once something else has changed shop.json,
   the screen says "Not saved", and `q` prints the work. If the window is closed instead, the work is
   kept nowhere.
2. **Should `b` or `p` say when a sheet that isn't shown can't be cut?** Add 90 × 40 in lauan and three
   of 30 × 11 in plywood, press `f`, and set the blade to 1/4. The screen says "Can be cut" of sheet 1, no
   part in the list has a `!`, and `p` says "ready to print". Only the file, or turning to sheet 2, shows
   that sheet 2 has no cuts.
3. **Should `d` list the leftovers that it will keep?** Fill three parts of 24 × 11, print them, and then
   look at the other orders with `t`, twice. The page leaves 96 × 36 7/8 and 23 5/8 × 11, but `d` now
   puts four other pieces on the rack. Its question gives only their number.
4. **Should a run of nudges be one change for undo?** Delete a project, and then nudge a part 50 inches.
   That's 200 changes, so the project can't be got back.
5. **Should the rack always show a leftover's size, and say what `x` threw away?** With the material
   `3/4" prefinished maple plywood, veneer core, A1 grade`, no row has a size, nor does the sheet's title
   at 80 columns. With any material, `x` gives no notice, and a second `x` throws away the next one too.
6. **Should README.md give the unit for an offcut that's added to shop.json by hand?** A length of 24 and
   a width of 12 are taken as 0.075mm × 0.0375mm.
