# stocking

This program helps aquarium shop staff tell a customer whether the fish that they want can share a
tank. It's a library, written in Stet, with a small command.

A plan passes if one set of water conditions suits everyone, every shoal is big enough, the
territories fit on the floor together and nobody can eat a tankmate. Otherwise the program names a
rule and the species that break it. It blames no bystanders: those species fail on their own, and
without any one of them the rest of them pass. It can also advise the nearest plan that passes.

The verdict and the advised plan are [proved](#whats-proved) to follow these rules. Reading the
files and wording the answer are [only tested](#whats-only-tested).

## Checking a plan
Run `stet build` in this folder, which writes the command to tmp/main. The command takes three
files, and examples/ has one of each. The first describes the tank:

    $ cat examples/tank.json
    { "floor_cm2": 1800, "water": { "hardness": { "min": 6, "max": 20 } } }

The second is the shop's table of species. These figures are only illustrations:

    $ cat examples/species.csv
    name,temp_min,temp_max,ph_min,ph_max,hardness_min,hardness_max,min_shoal,territory_cm2,adult_cm,largest_prey_cm
    Neon tetra,21,27,5,7.5,1,12,6,0,3.5,0
    Bronze cory,22,27,6,8,2,15,5,0,7,0
    Angelfish,24,30,6,7.5,2,15,1,500,15,4
    Blue ram,26,30,5,7,1,10,1,450,6,1
    Bristlenose pleco,22,27,6,7.8,2,20,1,600,13,0
    Kribensis,24,28,6,8,4,18,1,400,9,1.5
    Black molly,22,28,7.2,8.5,15,30,3,0,10,0
    Goldfish,15,22,6.5,8,5,20,1,0,25,3

The third is the proposal, which lists the fish that the customer wants:

    $ cat examples/community.csv
    species,count
    Neon tetra,10
    Bronze cory,6
    Blue ram,2

Give the command the three files, in that order:

    $ tmp/main examples/tank.json examples/species.csv examples/community.csv
    PASS: these fish can share the tank.
      Neon tetra (10 fish)
      Bronze cory (6 fish)
      Blue ram (2 fish)
    Keep the water at:
      temperature: 26 to 27 °C
      pH: 6 to 7
      hardness: 6 to 10 dGH
    Aim for 26.5 °C, pH 6.4, 8 dGH.

A pass lists each species once, in the table's order and spelling, with all its fish. Here is a
proposal that's rejected:

    $ tmp/main examples/tank.json examples/species.csv examples/crowded.csv
    FAIL: territory
      Blue ram (2 fish): defends 450 cm² each, 900 cm² in all
      Kribensis (2 fish): defends 400 cm² each, 800 cm² in all
      Bristlenose pleco (1 fish): defends 600 cm² each, 600 cm² in all
    That takes 2300 cm² of floor, and the tank has 1800 cm².
    Remove any one of these species to end this conflict, then check the plan again.

A rejection shows one conflict, so run the command again after each change to the plan, or ask for
[advice](#advice).

## Writing your own files
**The tank** is JSON. `floor_cm2` is the area of its floor. `water` is optional, and can limit any of
`temperature`, `ph` and `hardness` to what the customer can provide.

**The species table** is CSV with these columns.

| Column | What it holds |
|-|-|
| `name` | Matched without regard to case, or to the spaces around it, even zero-width ones |
| `temp_min`, `temp_max` | The temperature that it tolerates, in °C |
| `ph_min`, `ph_max` | The pH that it tolerates, from 0 to 14 |
| `hardness_min`, `hardness_max` | The hardness that it tolerates, in dGH |
| `min_shoal` | The smallest group that it thrives in, or 1 if it can live alone |
| `territory_cm2` | The floor that each fish defends, or 0 |
| `adult_cm` | Its adult length |
| `largest_prey_cm` | The length of the largest fish that it will eat, or 0 |

**The proposal** is CSV with the columns `species` and `count`. Lines for the same species add up.
In both CSV files, columns may come in any order and case. Extra columns and blank rows are ignored.

Measurements are exact, and every range includes its ends. So ranges that touch agree, territories
may fill the floor, and a fish of exactly `largest_prey_cm` gets eaten.

## Advice
With `--advise`, a rejection is followed by the nearest plan that passes. The verdict and the exit
code stay the same, and a pass gets no advice.

    $ cat examples/wishes.csv
    species,count,owned
    Angelfish,2,
    Neon tetra,3,3
    Blue ram,2,

    $ tmp/main --advise examples/tank.json examples/species.csv examples/wishes.csv
    FAIL: shoal size
      Neon tetra (3 fish): needs a shoal of at least 6
    The shoal is too small.

    ADVICE: make these changes.
      Neon tetra, from 3 to 6: shoal size
      Angelfish, from 2 to 0: predation, with Neon tetra
    Then these fish can share the tank:
      Neon tetra (6 fish, 3 owned)
      Blue ram (2 fish)
    Keep the water at:
      temperature: 26 to 27 °C
      pH: 5 to 7
      hardness: 6 to 10 dGH
    Aim for 26.5 °C, pH 6, 8 dGH.

**Fish already owned** go in an optional column of the proposal, `owned`: how many of that line's
`count` are already in the tank. An empty cell means 0, and lines add up. Anything else but a whole
number from 0 to the line's count is an error. Without `--advise`, the column is ignored.

No other heading is taken for `owned`. So if a plan lowers a count or leaves a species out, and no
fish in the proposal is owned, the advice ends with this line:

    No fish were read as owned. List any that are in the tank under the heading "owned".

**The plan** may raise a count, lower it or leave a species out. It never adds a species, or goes
below the number owned. Of all such plans that pass, it's chosen by these, in order:
1. The most species kept.
2. The fewest fish added and taken away, in total. A species left out counts all its fish.
3. The least floor defended.
4. More fish of the first species, in the table's order, on which the plans differ.

**The reason** for a change is the rejection that the advised plan would get with just that species
put back: at its `min_shoal` if it was left out, and otherwise at the count asked for.

**If there's no advice,** the first of these that applies says why:

    NO ADVICE: the list has more than 20 species.
    NO ADVICE: the fish already owned can't all stay: predation, with Angelfish, Neon tetra
    NO ADVICE: none of these species can live in this tank.

The second gives the rejection of the owned species alone, each at its number owned, or at its
`min_shoal` if that's more.

## The figures to aim for
The line `Aim for` follows the three ranges of water, in a pass and in advice. Each figure is
the middle of its range, rounded once to the nearest step: 0.5 °C, 0.2 for pH or 1 dGH, counted from
zero. A middle that's halfway between two steps goes to the lower one. A condition that's shown as
`any` is left out, and if all three are, there's no such line.

A figure is never outside its range. If a range is too narrow to hold a step, the figure is its
middle to the nearest hundredth, or the lower of two. So pH 6.85 to 6.95 gives pH 6.9, and exactly
22.2 °C gives 22.2 °C.

## Exit codes
The command exits with 0 for a pass, 1 for a rejection, 2 for a mistake in the input, and 3 if the
verdict couldn't be written. If it's piped to a reader that has gone away, it exits with 141, as
other commands do.

## The library
In your own project, run `stet add DIR shop/stocking`, where DIR is this folder. Then write
`import shop/stocking`, and import the other modules as in `import shop/stocking/rules`. They do no
input or output. [examples/demo.stet](examples/demo.stet) is a whole program that uses them.

`stocking.check(tank, table, proposal)` gives `:accepted(pass)` or `:rejected(conflict)`. It fails if
a species isn't in the table, or if its counts add up to more than an Int holds.

`stocking.judge(tank, plan)` gives the same verdict on a plan that you've already made with
`plans.Plan(table, proposal)`, and can't fail. Use it to try one plan in several tanks.

`advice.advise(tank, table, proposal)` gives none for a pass. Otherwise it gives `:revise(revision)`,
`:too_many_species`, `:owned_conflict(conflict)` or `:nothing_fits`. It fails when `check` does.

| Module | What it offers |
|-|-|
| `stocking` | It has `check` and `judge`. A `Pass { groups, water }` has the fish and the water to keep. |
| `advice` | It has `advise`. A `Revision { changes, proposal, water }` has each `Change { species, from, to, reason }`, and the advised plan as a proposal. |
| `rules` | It has `Tank`, `Rule` and `Conflict { rule, groups }`, with the rules as the proofs state them. In a conflict over predation, the eater comes first. |
| `species`, `water` | They have `Species`, `SpeciesTable`, `Water` and `Range`. |
| `plans` | It has `Plan`, and `Request { species, count, owned }`, which is a line of a proposal. `owned` is 0 unless it's given. |
| `formats` | `read_tank`, `read_species` and `read_proposal` read text in the formats above. For advice, use `read_proposal_with_owned`, since `read_proposal` ignores that column. |
| `report` | `describe(tank, verdict)` and `describe_advice(advice)` give the texts that the command prints. |

## Limits
A file that breaks one of these limits is refused:
- Cells are separated by commas, and not by semicolons.
- Files are in UTF-8. In Excel, save them as "CSV UTF-8".
- A row is one line, so a quoted cell can't hold a line break, even in a column of notes.
- A quoted cell has no space outside its quotes. Write `6,"Neon tetra"`, and not `6, "Neon tetra"`.
- A measurement can't need a third decimal place, and is never rounded.
- A proposal has at least one fish.
- A `territory_cm2` can't have exactly three digits after its point, since `1.200` may mean 1200.
  Write `1200` or `1.2`.

These limits apply too, but the program gives no error for them:
- Units are taken on trust.
- An unquoted comma in a number, as in `1,200`, starts a new cell. That goes unnoticed if the row is
  also a cell short.
- A file that's cut short in its last cell is still read.
- A second list beside the first is ignored, as extra columns.
- Advice doesn't protect owned fish that are listed under any heading but `owned`.
- A tank is its floor and its water limits. Volume and filtration aren't checked.
- In the library, a range with one end open gets a useless figure to aim for.

Advice is given for at most 20 species, however many lines name them. The slowest such lists that we
could think of take about 0.1 s.

A verdict has no limit on the number of species. A plan of 200,000 takes 0.3 to 0.5 s, or 0.7 to
0.8 s if it's rejected and `--advise` is given. These times were measured by hand on one machine, and
a slower or busier one will take longer.

## What's proved
These hold for every tank, table and proposal that's given to `stocking.check`:
- It always ends, and never panics, given enough memory.
- It fails exactly when a name isn't in the table, or a species' count overflows an Int. An error
  for an unknown name gives the first one.
- The plan that's judged has just the species that were asked for, with all their fish.
- It passes exactly when all four rules hold.
- A pass holds those species and no others, each once with its full count, in the table's order.
- The water that comes with a pass is exactly the water that suits the tank and every fish.
- A rejection names species of the plan, each once and with its full head count. They break the
  named rule on their own, and without any one of them the rest of them pass all four rules.
- Of several conflicts, the one shown is the one that NOTES.md describes, ties included.
- Reordering the proposal doesn't change the verdict, or a letter of its text. A proposal that gets
  an error still gets one, though it may be a different one.
- After a pass, no fish that was asked for is in the wrong water, short of a shoal, crowded out or
  eaten. Nor does a rejection blame a temperature, pH or hardness that its species and the tank
  could share. These are stated separately, in harm.stet, in case a rule in rules.stet is misstated.

`stocking.judge` gives exactly the verdict that `check` gives for the same plan.

These hold for every tank, table and proposal that's given to `advice.advise`:
- It always ends, and never panics, given enough memory and stack. It fails exactly when `check`
  does.
- A pass gets no advice. A rejection always gets either a plan or a reason why there's none. The
  list is called too long exactly when it has more than 20 species.
- The advised plan, given to `check` as a proposal, passes with the water that's advised. It isn't
  empty, keeps every owned fish and adds no species. Each of its species has exactly the number
  owned that the proposal gave.
- Of all the plans that pass, keep the owned fish and add no species, the advised one is the
  nearest, by the order under [Advice](#advice). If any of them has a fish in it, a rejected list of
  up to 20 species gets a plan.
- The changes name just the species whose counts differ, with the count asked for and the count
  advised.
- Reordering the proposal changes neither the advice nor a letter of its text.

These hold for the figures to aim for:
- Working one out never panics, and it's always inside its range. So it suits the tank and every
  fish, in a pass or in an advised plan.
- If the range holds a step, the figure is the step that's nearest to the exact middle. Otherwise
  it's the nearest hundredth. Of two that are as near, it's the lower.
- Advice and a pass of its plan have the same water, and so the same figures. Writing them in the
  line `Aim for` is only tested.

A `SpeciesTable` keeps its rows in the order given, and refuses just those that repeat a name.

These hold whenever the command exits with 0 or 1, unless it was asked for help:
- It has printed the library's verdict on the tank, table and proposal as it read them. With
  `--advise`, any advice follows after a blank line. Nothing else goes to standard output.
- It exits with 0 exactly when the verdict is a pass, and a pass always has at least one fish.

## What's only tested
- **Matching names is only tested.** `species.key_of` decides which spellings are the same name, and
  the proofs trust it.
- **Reading the files is only tested,** so the proofs cover just the fish that were read. Tests check
  that each argument goes to the right reader, and that every row and cell is read as it was written.
  Generated tables and proposals are read back from shuffled layouts. With a stray quote or a line
  break in their notes, they have to be refused at that line. With any mix of spaces around their
  headings and cells, they have to get the same answer.
- **The report's words and numbers are only tested,** and so is the rule that no name can add a line
  to it. The text of a pass is compared with the fish in generated proposals, and its water is read
  back. The line `Aim for` is compared with the figures of generated water, and between advice and a
  pass.
- **The reasons in advice, the order of its two lists and its words are only tested.** Generated
  lists have their reasons compared with `check`'s. Their text has to show the numbers owned, and say
  `No fish were read as owned` just when that's due.
- **Errors' messages are only tested,** and so is which of 2, 3 and 141 the command exits with.
- **Scripts test the rest.** They run this page's examples, add the library to another project, check
  a plan of 200,000 species, and give two seconds each to the slowest lists for advice.

Verdicts, and the conflict shown, are also compared with a slow, separate model of the rules. The
nearest plan is compared with a model that tries every count, and the figures to aim for with one
that tries every reading.

That each number is within its limits, and that no name is blank, is checked at run time. In a file,
a bad value is an error. In your own code, a bad value, such as a `Range` with its ends swapped, is
either refused by the compiler or causes a panic.

## Working on it
`stet prove --thorough` proves the claims, and `stet test --thorough --scripts` runs the tests.
NOTES.md has the rules that a change must keep. Besides the modules above, there are these files:
- src/main.stet is the command.
- conflicts.stet finds a conflict, and precedence.stet states which one has to be shown.
- search.stet finds the nearest plan, and advice_spec.stet states what that means. Both start from
  wishes.stet.
- harm.stet states what must never happen to a customer, and proofs/ has the steps of the proofs.
- sheets.stet deals with the layout of CSV, and spaces.stet trims cells and names.
- samples.tests has the helpers that the tests share.
