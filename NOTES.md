# Notes

## Open questions about the spec
- **Should a space outside a cell's quotes be ignored,** as in `6, "Neon tetra"`? Rule 13 is taken
  to be about what a cell holds, so this is refused as malformed CSV, with its line.

## Rules that must always hold
1. A plan passes exactly when one set of water conditions suits everyone, every shoal is big enough,
   the territories fit on the floor together, and nobody can eat a tankmate.
2. The water that I'm told to keep, and each figure that I'm told to aim for, suits the tank and
   every fish in it.
3. A rejection names fish that I asked for, in the numbers that I asked for, and they break the
   named rule with nobody else in the tank.
4. A rejection blames no bystander: without any one of the species named, the rest of them pass.
5. Reordering my proposal never changes the verdict, or the conflict that's shown.
6. Every fish that I ask for is counted. A name that isn't in the table is an error, never skipped.
7. Every line below the header that isn't blank is read as a row of its own, or the file is refused.
8. A pass lists exactly the fish that I asked for, each species once with its full count, and
   reordering my proposal doesn't change a letter of it.
9. The advised plan, typed in as a proposal, passes with the water shown, and it keeps every fish
   that I own.
10. Advice is the nearest plan: none that passes and keeps my owned fish comes before it in the
    order that README.md gives. I'm never told that there's no such plan when there is.
11. Reordering my proposal doesn't change a letter of the advice.
12. Advice and a pass give the same figures to aim for, for the same fish in the same tank.
13. Spaces at the ends of a heading or a cell, zero-width ones included, never change an answer.
14. Advice that takes fish away either shows the fish that I own, or says that it read none as owned.

## Other rules that a user would notice
- A fish's own species counts among its tankmates. One that eats fish of its own adult size may be
  kept singly, but two of them are rejected.
- A tank is its floor and, optionally, its water limits. Volume and filtration aren't rules.
- "Passes", after a species is removed from a conflict, means every rule. A species is removed with
  all its fish, and an empty tank passes.
- Of several conflicts, the one shown is the first of these. Ties follow the order of the species
  table.
  1. A species that fails on its own, with the first rule that it breaks of temperature, pH,
     hardness, shoal, territory and predation.
  2. An eater and its prey. One is the smallest species, and the other is the first that eats it or
     is eaten by it. If each can eat the other, the smallest is shown as the prey.
  3. Two species that can't share a temperature, or else a pH, or else a hardness: the one with the
     lowest maximum, and then the one with the highest minimum.
  4. The largest territories that overflow the floor, largest first. A species' territory is that of
     all its fish.
- Case is ignored in every alphabet, by Unicode's default rules, and so is how an accent was typed.
  Accents themselves count, as do spaces inside a name. Those rules don't pair the Turkish ı with I.
- A head count below 1 is an error. So is a file with no header.
- The command refuses a proposal with no rows under its header, or only blank ones, as having no
  fish. In the library it's read as an empty list, which passes, with no fish lines in its text.
- A name that's in the species table twice is an error, and so is a mistake in any of its rows, even
  one that the proposal doesn't use. No cell may be left empty, except a proposal's `owned`.
- CSV columns may come in any order and case. Extra columns and blank rows are ignored, but an
  unknown field in the tank's JSON is an error. So is a second column with a name that's used, and a
  row that isn't blank and has more or fewer cells than the header.
- If a header holds a semicolon, and lacks a needed column or has a quote in the middle of a cell,
  the error says to save it as CSV with commas. A row below the header never gets that hint.
- Spaces are Unicode's white space, U+200B to U+200D, U+2060 and U+FEFF. Any mix of them is ignored
  at both ends of a heading, a cell or a name that's given to the library, and a cell or a name of
  nothing else is empty. The library still shows a name as its caller spelled it.
- A quoted cell that holds an LF or a CR is an error in any column, in the header, and in a row
  that's otherwise blank. The error gives the line where the cell begins, even if the row goes wrong
  again on a later line. A quote that's never closed has an error of its own.
- A measurement that needs a third decimal place is an error, and is never rounded. 6.500 is 6.5,
  except in `territory_cm2`. There, exactly three digits after the point get an error that says
  `write it without a thousands separator`, even in 0.500 or 1.234.
- A name can't add a line to a verdict or to advice, or steer the terminal. Each control character
  or direction mark in it is shown as U+FFFD.
- If several names are unknown, the error gives the first. A malformed row is reported before a bad
  value, even one on an earlier line.
- `owned` is a column that's used only with `--advise`, so only then is a second one an error. It's
  held to its own line's count, whatever other lines ask for the same species.
- The limit of 20 for advice counts species, and not lines. A longer list that passes gets just its
  pass.
