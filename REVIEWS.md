# Reviews

## 2027-01-08, at 157e37f
Two bugs, and five gaps for the owner to decide. All were seen in the built program, on a terminal of 80 by 24. Unless a case says otherwise, it starts with this table and tray in a new dig.

    Type,Colour,Fabric,Surface        label,layer,grams,count
    A,red,fine,glossy                 B1,104,240,18
    B,red,sandy,rough                 S1,104,5.5,
    C,grey,sandy,burnished
    D,black|grey,shelly,rough

### Bugs
**1. In a burst of keys, a change that can't be saved is dropped without a word.**
- Input: press `2`, `3` and `2`. Make saves fail, as on a full disk: `prlimit --pid PID --fsize=100` will do. Then send `1q` in one burst, to pick B and quit.
- Right answer: she's told that the pick wasn't saved. NOTES.md says "A change that can't be saved is undone, on the disk too, and she's told", and "Keys typed in a quick burst do the same as keys typed slowly". The ticket's case 8 asks for it too.
- What it did: it exited with code 0 and printed no warning, on the screen or after it. B1 is still waiting, so she leaves believing that it's recorded.
- The same happens with Enter and `q` on a bag that's ready to record, with `1s` in place of `1q` (S1 comes up, as it would after a pick), and with `1` and Enter on a new bag. Typed slowly, Enter and `q` do show the warning. Nothing that was saved earlier is lost.

**2. A sound file with semicolons is refused if a heading has several commas, and each row has one.**
- Input: `--add` with this tray, which has decimal commas:

      label;layer;grams;part (rim, base, handle, spout, body)
      B1;104;12,5;rim
      B2;104;3,5;base

- Right answer: "Queued 2 fragments." Every row has four cells, and the program takes semicolons, decimal commas and extra columns. With "spout, " left out of the heading, it does queue them.
- What it did: "row 2: it has 2 cells, and the header has 5", with exit code 1. The dig is unharmed, but the message names a mistake that isn't in the file.
- A type table is refused in the same way, such as `Type;Colour (core, margin, surface)` over `Samian, Dr 18;red` and `Samian, Dr 27;orange`.

### Gaps for the owner to decide
Each follows a rule in NOTES.md or README.md, or breaks none, but could hurt a user.
1. **A corrected bag can be counted twice.** Change B1's label to B7 with `e`, and add the tray again. It says "Queued 1 fragment.", and layer 104 goes from 19 sherds and 245.5 g to 37 and 485.5 g. So does correcting B1's weight and then joining it to S1, since its label is then free. Should a bag remember the tag that a correction replaced?
2. **A table that's cut short undoes records for good.** Record both bags as D, drop the table's last row, and start the program. Both are requeued and saved so, with no message as there is at `r`. Putting the row back restores neither, so each needs Enter again, which in a large dig is thousands. Should it ask first, or restore a record whose matches are back?
3. **A `finds.json` that's replaced while the dig is open is overwritten.** Copy in one that has a third bag, as a restored backup or a shared drive might, and press `1`. The third bag is gone, with no warning. If the whole folder is replaced by a copy, `--add` isn't locked out either, and the bag that it reports as queued goes at the next key.
4. **A pick can record a type that she has just turned down.** Use `Type,Colour,Fabric` over `A,black|grey,sandy`, `B,white,sandy` and `C,red,fine`. Press `0` and `1`, and then `1` for "A if Colour is black or grey". It says "Recorded B1 as ambiguous: A / B.", though B is white. That follows from the ticket's "can't tell". NOTES.md's open question is a second way for a pick to end as ambiguous, and it acts as described there.
5. **Ditto marks in a hand-typed tray swallow a bag.** Under `label,layer,grams,note`, the rows `A,1,2,rim`, `B,1,3,"` and `C,1,4,"` queue two bags, and C's 4 g is missing. That's correct CSV, with C's row inside B's note, and the only sign is "Queued 2 fragments." Should a cell that has a line break get a warning?

### Tried, and found right
- 200 random runs of 120 steps, with answers, picks, splits, joins, forms and removals, on three sizes of screen. Each saved the same finds in a burst as slowly, and none panicked. The 100 that added and removed no bag kept their sherds and weight.
- Digits typed into a form over the numbered list, Space in each list, Ctrl-Z and `fg`, a "none of these" of 500 values, and a bag that's ambiguous among 61 types.
- Weights from 0 to the largest, and ill-formed ones. Labels and layers with line breaks, escape codes, formulas and other scripts. Trays with a byte-order mark, UTF-16, stray quotes, a repeated row or a second heading.
- A `finds.json` that's empty or cut short, links to the folder, the tray and the finds, and `--totals` piped into `--add`.
- 100,000 bags in 20,000 layers, with 2,000 types of 40 traits. An answer, a split or a join took under half a second. With every bag recorded on eight answers, `--totals` took 14 s.

## 2027-01-08, a second look, at 196c623
Two more bugs, both small, and four more gaps. The code is as it was for the review above, so its findings are still open. All were seen in the built program, with that review's table and tray unless a case says otherwise.

### Bugs
**1. Given two trays, `--add` drops the first without a word.**
- Input: `tmp/main dig --add t1.csv --add t2.csv` in a new dig. Under `label,layer,grams`, t1.csv has `A,104,20` and t2.csv has `B,109,3`.
- Right answer: both trays are queued, or the command is refused with exit code 2, as `--add t1.csv t2.csv` is. NOTES.md says "Every sherd and every gram is counted exactly once", and gives that code for a wrong command line.
- What it did: it printed "Queued 1 fragment." and exited with code 0. The totals have just `109,waiting,,1,3.00`, so layer 104 is missing, and the only sign is the number in the message. It's as silent if the first file doesn't exist.

**2. A dig can't be opened or added to if its path ends in `/.`.**
- Input: `tmp/main dig/.`, or `tmp/main dig/. --add tray.csv`.
- Right answer: the same as for `dig`, since it's the same folder. `dig/. --totals` works, and `--add` takes `.`, `dig/./` and `dig/sub/..`.
- What it did: "(an invalid path, such as one with a name that's empty, . or .., or contains a slash): the path or the operation is invalid", with exit code 1. No data is harmed.

### Gaps for the owner to decide
1. **Two spellings that she'd take for one value give a wrong record.** Under `Type,Colour`, give A `light red`, B the same with a no-break space, as pasted text may have, and C `grey`. Choices 1 and 2 look exactly alike, and `1` and Enter record the bag as A, and not as A / B. Turkish capitals do that too, as with `Kırmızı` and `KIRMIZI`, though NOTES.md says that capitals don't count. Such spellings also split a layer's totals, as does a doubled space in `Pit 1`. Should they be treated as one, or get a warning?
2. **Counts under another heading are ignored.** The tray `label,layer,grams,Sherds` over `B1,104,240,18` is queued as 1 sherd, with no warning. Correcting the heading and adding it again is refused as a clash, so each bag then needs `e`. Should `--add` name the columns that it ignored, or say how many sherds it queued?
3. **A column with "rim" in its name can't be marked as needing no part.** Use `Type,Colour,Body (below rim)` over `(needs),,none`, `A,red,ribbed` and `B,red,plain`. She's asked about the rim, and "no" ends at A / B, though the body would settle it. That's the README's rule for `none`. The way round is to write `body` there, which costs a question for each bag.
4. **Rim sherds that are split off keep "Has rim: no".** Use `Type,Colour,Rim form` over `A,red,bead`, `B,red,plain` and `C,grey,bead`. Press `1` for red and `2` for no rim, and then split off three sherds that turn out to have rims, as in the README. They come up at "Press Enter to record that.", and Enter records A / B with no question about their rim. She has to notice that answer, and take it back. Should a split ask again about a missing part?

### Tried, and found right
- 300 random digs on a real terminal, against a separate model of the rules. Each had four runs of 70 steps, with answers, pages, checks, second looks, Backspace, picks, skips and reopened bags. The table was changed between runs, and at `r` in the middle of each: rows and columns moved or dropped, a column added, or a cell or a need changed. The saved answers, the records and `--totals` agreed after every run.
- Pastes with tabs and line breaks, in a form, and pasted digits outside one. Resizing from 1 by 1 to 300 by 100 while it's open, a hang-up, and keys that follow `q` or Ctrl-C in a burst.
- Folders with spaces, braces or bytes that aren't UTF-8 in their names. Labels that start with `#`, and negative layers. Trays with a `sep=;` line, bare CRs, a short row or an inch mark are refused whole.
- 5,000 bags, nearly all ambiguous among hundreds of types, which makes a `finds.json` of 46 MB. It opened in under a second, and each key that saves took about half a second. A line of the totals that's taller than the screen can be scrolled through.
