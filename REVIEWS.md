# Reviews

## 2027-01-06, at bdd9216
**No bug found.**

### What was tried
- 6,000 random tanks, tables and proposals went through the built command with `--advise`, and were
  compared with a separate model that tries every count. They had many ties, repeated lines, owned
  fish, narrow ranges and temperatures below zero. Every exit code and conflict matched, and so did
  every pass and piece of advice, to the letter.
- About 130 odd files: byte-order marks, each kind of line ending, UTF-16, stray and unclosed
  quotes, blank rows, a file pasted in twice, repeated JSON fields, odd spellings of numbers, the
  largest numbers, and names with accents, invisible characters or terminal escapes.
- A link, a pipe, a folder, the wrong file, the command's own output as its input, and a full or
  closed output.
- Size. A conflict of 500,000 species took 4 s, and advice on a million lines from that table took
  2.5 s. Names of 20,000 letters, 16,000 extra columns and a million blank rows each took under 0.2 s.
- The library, from another project: an empty plan, water with no limits, and an advised plan given
  back to `check`.

### For the owner to decide
These follow README.md and NOTES.md, so they aren't counted as bugs, but each could hurt a customer.
The first five use the tank `{"floor_cm2": 1800}`, and the worst come first.

1. **Another heading for `owned` is ignored without a word, so advice may drop owned fish.** Take
   examples/species.csv, the header `species,count,already owned`, and the rows `Neon tetra,3,3` and
   `Angelfish,1,`. The advice is `Neon tetra, from 3 to 0`, and keeps the angelfish. With the heading
   `owned`, it keeps the tetras. A library caller who reads with `read_proposal` loses the column in
   the same way. Should advice say when it found no `owned` column?
2. **A point that separates thousands is read as a decimal point.** With the row
   `Oscar,22,27,6,8,5,20,1,1.200,35,10`, four oscars pass, since each defends 1.2 cm². At 1200 cm²,
   two wouldn't fit. A head count of `1.000` is refused. Should such a measurement be refused too?
3. **Units are taken on trust.** A table in °F and ppm, with the row `A,72,80,6,7,100,250,1,0,35,0`,
   gives a pass and `Aim for 76 °C, pH 6.4, 175 dGH.` Should a temperature that no fish could live in
   be an error?
4. **A file that's cut short in its last cell is still read.** If an oscar's row loses the last
   digit of its `largest_prey_cm` of 10, and its line ending, the oscar passes with ten neon tetras.
   Only the missing line ending shows it, and good files often lack that too.
5. **Two lists side by side are read as just the first.** With the header
   `species,count,species 2,count 2` and the row `Neon tetra,6,Angelfish,1`, the plan passes. The
   angelfish is in extra columns, and the only sign is that the pass doesn't list it.
6. **A range that holds no step gets a figure that a dial may not show,** such as
   `Aim for 22.2 °C, pH 6.9, 5.5 dGH.` That departs from the ticket to keep the figure safe, and is
   the open question in NOTES.md.
7. **Some names that look right are called unknown.** `Neon tetra` with a no-break space in the
   middle gets `"Neon tetra" isn't in the species table`, with no hint why. So does `IŞIK` for
   `Işık`. There's no wrong verdict, but the first is hard to put right.

## 2027-01-06, second review, at eb0b26a
**One bug found.** This review looked where the one above didn't.

### Bug: a zero-width space after the heading `owned` makes advice drop owned fish
**Input.** The heading looks just like `owned`, but ends in U+200B, as text that's pasted from a web
page can:

    printf 'species,count,owned\342\200\213\nNeon tetra,3,3\nAngelfish,1,\n' > wanted.csv
    tmp/main --advise examples/tank.json examples/species.csv wanted.csv

**The right answer** is the one that plain `owned` gets, or `owned` with a no-break space: raise the
tetras to `6 fish, 3 owned`, and leave out the angelfish. NOTES.md says that "spaces of any kind" are
ignored at both ends of a heading or a cell, and its rule 9 says that advice keeps every owned fish.
Unicode doesn't class U+200B as white space, but the program does skip a row of them as blank. And
unlike in gap 1 above, staff can't see anything wrong with the file.

**What it did.** With no warning, it advised `Neon tetra, from 3 to 0: predation, with Angelfish`,
and kept the angelfish.

U+FEFF and U+2060 there do the same, and so do two byte-order marks before a first column `owned`.
Elsewhere, a U+200B at the end of a cell mostly gets a baffling error, such as
`the header has no column "count"`. But a second row for `Neon tetra` that ends its name in one isn't
refused as a repeat, and the first row's figures are used.

### What was tried
- 30,000 tables and proposals with a few characters inserted, changed or removed, against a separate
  CSV reader. They agreed on which are malformed and at what line, and each of the rest got the same
  answer as a clean copy. The only difference was the blank rows above, which the model then allowed.
- About 40 odd tanks: nulls, half a range, numbers in quotes, huge exponents, escaped field names
  and deep nesting. Also Unicode's other line separators, and options misspelled, repeated or last.
- A search of 2,100 lists of 20 species for the slowest advice. The worst took 0.07 s.
- The library, from another project: one `Plan` given to `judge` in four tanks, a refused `add`,
  names that no file could hold, and ranges with one end open.
- Rejections and advice, read as a customer would take them.

### For the owner to decide
These follow README.md and NOTES.md. They use the tank `{"floor_cm2": 1800}`, and the worst come first.

1. **A comma in a number can shift a row, if the row leaves off its notes.** In a table whose last
   column is `notes`, the row `Oscar,22,27,6,8,5,20,1,1,200,35,10` has the right number of cells.
   Four oscars pass, as fish of 200 cm that defend 1 cm² each. At the 1,200 cm² that was meant, only
   one fits. Should a length that no aquarium fish has be an error?
2. **"The rest of this list passes" can be taken for the customer's whole list.** With
   examples/species.csv, a goldfish, 8 neon tetras and 2 angelfish are rejected for predation, with
   `Remove any one of these species, and the rest of this list passes.` Without the tetras, the plan
   still fails, on temperature. The line means just the species shown. Should it say so?
3. **Owned fish that fit can be told that they don't.** With the row
   `Discus,26,30,6,7,1,10,5,400,15,0`, a customer who owns 2 gets
   `the fish already owned can't all stay: territory, with Discus`. The two take 800 cm². It's a full
   shoal of 5 that wouldn't fit, and the line doesn't say so, which could lead them to give one away.
4. **In the library, a range with one end open gives an absurd figure.** A hardness from 10 up to
   `Water {}.hardness.max`, with nothing else to limit it, is shown as
   `10 to 92233720368547758.07 dGH`, and its figure to aim for is `46116860184273884 dGH`.
