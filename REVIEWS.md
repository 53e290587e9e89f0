# Reviews

## 2027-01-06, at bdd9216
**No bug found.**

### What was tried
- 6,000 random tanks, tables and proposals went through the built command with `--advise`, and were
  compared with a separate model that tries every count. They had many ties, repeated lines, owned
  fish, narrow ranges and temperatures below zero. Every exit code and conflict matched, and so did
  every pass and piece of advice, to the letter.
- About 130 odd files: byte-order marks, each kind of line ending, UTF-16, stray and unclosed
  quotes, blank rows, a file pasted in twice, repeated JSON fields, odd spellings of numbers, the
  largest numbers, and names with accents, invisible characters or terminal escapes.
- A link, a pipe, a folder, the wrong file, the command's own output as its input, and a full or
  closed output.
- Size. A conflict of 500,000 species took 4 s, and advice on a million lines from that table took
  2.5 s. Names of 20,000 letters, 16,000 extra columns and a million blank rows each took under 0.2 s.
- The library, from another project: an empty plan, water with no limits, and an advised plan given
  back to `check`.

### For the owner to decide
These follow README.md and NOTES.md, so they aren't counted as bugs, but each could hurt a customer.
The first five use the tank `{"floor_cm2": 1800}`, and the worst come first.

1. **Another heading for `owned` is ignored without a word, so advice may drop owned fish.** Take
   examples/species.csv, the header `species,count,already owned`, and the rows `Neon tetra,3,3` and
   `Angelfish,1,`. The advice is `Neon tetra, from 3 to 0`, and keeps the angelfish. With the heading
   `owned`, it keeps the tetras. A library caller who reads with `read_proposal` loses the column in
   the same way. Should advice say when it found no `owned` column?
2. **A point that separates thousands is read as a decimal point.** With the row
   `Oscar,22,27,6,8,5,20,1,1.200,35,10`, four oscars pass, since each defends 1.2 cm². At 1200 cm²,
   two wouldn't fit. A head count of `1.000` is refused. Should such a measurement be refused too?
3. **Units are taken on trust.** A table in °F and ppm, with the row `A,72,80,6,7,100,250,1,0,35,0`,
   gives a pass and `Aim for 76 °C, pH 6.4, 175 dGH.` Should a temperature that no fish could live in
   be an error?
4. **A file that's cut short in its last cell is still read.** If an oscar's row loses the last
   digit of its `largest_prey_cm` of 10, and its line ending, the oscar passes with ten neon tetras.
   Only the missing line ending shows it, and good files often lack that too.
5. **Two lists side by side are read as just the first.** With the header
   `species,count,species 2,count 2` and the row `Neon tetra,6,Angelfish,1`, the plan passes. The
   angelfish is in extra columns, and the only sign is that the pass doesn't list it.
6. **A range that holds no step gets a figure that a dial may not show,** such as
   `Aim for 22.2 °C, pH 6.9, 5.5 dGH.` That departs from the ticket to keep the figure safe, and is
   the open question in NOTES.md.
7. **Some names that look right are called unknown.** `Neon tetra` with a no-break space in the
   middle gets `"Neon tetra" isn't in the species table`, with no hint why. So does `IŞIK` for
   `Işık`. There's no wrong verdict, but the first is hard to put right.
