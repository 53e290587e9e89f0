# Notes

## Rules that must always hold
1. A plan passes exactly when one set of water conditions suits everyone, every shoal is big enough,
   the territories fit on the floor together, and nobody can eat a tankmate.
2. The water that I'm told to keep, and each figure that I'm told to aim for, suits the tank and
   every fish in it. Advice and a pass show the same ones for the same fish in the same tank.
3. A rejection names fish that I asked for, in the numbers that I asked for, and they break the
   named rule with nobody else in the tank.
4. A rejection blames no bystander: without any one of the species named, the rest of them pass.
5. Reordering my proposal never changes the verdict, the conflict that's shown or the advice, or a
   letter of their text.
6. Every fish that I ask for is counted. A name that isn't in the table is an error, never skipped.
7. Every line below the header that isn't blank is read as a row of its own, or the file is refused.
8. A pass lists exactly the fish that I asked for, each species once with its full count.
9. The advised plan, typed in as a proposal, passes, and it keeps every fish that I own.
10. Advice is the nearest plan: none that passes and keeps my owned fish comes before it in the
    order that README.md gives. I'm never told that there's no such plan when there is.
11. Advice that takes fish away either shows the fish that I own, or says that it read none as owned.
12. Spaces at the ends of what a heading or a cell holds, zero-width ones included, never change an
    answer.

## Other rules that a user would notice
### Verdicts
- A fish's own species counts among its tankmates. One that eats fish of its own adult size may be
  kept singly, but two of them are rejected.
- "Passes", after a species is removed from a conflict, means every rule. A species is removed with
  all its fish, and an empty tank passes.
- Of several conflicts, the one shown is the first of these. Ties follow the order of the species
  table.
  1. A species that fails on its own, with the first rule that it breaks of temperature, pH,
     hardness, shoal, territory and predation.
  2. An eater and its prey. One is the smallest species, and the other is the first that eats it or
     is eaten by it. If each can eat the other, the smallest is shown as the prey.
  3. Two species that can't share a temperature, or else a pH, or else a hardness: the one with the
     lowest maximum, and then the one with the highest minimum.
  4. The largest territories that overflow the floor, largest first. A species' territory is that of
     all its fish.
- In the library, a proposal with no rows under its header, or only blank ones, is read as an empty
  list. That passes, with no fish lines in its text.

### Names and spaces
- Case is ignored in every alphabet, by Unicode's default rules, and so is how an accent was typed.
  Accents themselves count, as do spaces inside a name. Those rules don't pair the Turkish ı with I.
- Spaces are Unicode's white space, U+200B to U+200D, U+2060 and U+FEFF, in any mix. A cell or a name
  of nothing else is empty. They're ignored around a name that's given to the library too.
- A name can't add a line to a verdict or to advice, or steer the terminal. Each control character
  or direction mark in it is shown as U+FFFD.

### Mistakes in a file
- A head count below 1 is an error. So is a file with no header, and an unknown field in the tank.
- A name that's in the species table twice is an error, and so is a mistake in any of its rows, even
  one that the proposal doesn't use. No cell may be left empty, except a proposal's `owned`.
- A second column with a name that's used is an error, and `owned` is used only with `--advise`.
- A row that isn't blank is an error if it has more or fewer cells than the header.
- If a header holds a semicolon, and lacks a needed column or has a quote in the middle of a cell,
  the error says to save it as CSV with commas.
- A quoted cell that holds an LF or a CR is an error even in the header, or in a row that's otherwise
  blank. The error gives the line where the cell begins, even if the row goes wrong again on a later
  line. A quote that's never closed has an error of its own.
- A `territory_cm2` with exactly three digits after its point gets an error that says
  `write it without a thousands separator`, even if it's 0.500 or 1.234.
- If several names are unknown, the error gives the first. A malformed row is reported before a bad
  value, even one on an earlier line.
