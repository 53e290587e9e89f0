# stocking

A library, with a small command, that checks whether aquarium species can share a tank. A plan
passes if one set of water conditions suits everyone, every shoal is big enough, the territories fit
on the floor together and nobody can eat a tankmate. A rejection names the rule and a set of species
with no bystanders: they fail on their own, and without any one of them the rest of the set passes.

## The command
`stet build` writes it to tmp/main. It takes a tank, a species table and a proposal:

    $ tmp/main examples/tank.json examples/species.csv examples/community.csv
    PASS: these fish can share the tank.
      temperature: 26 to 27 °C
      pH: 6 to 7
      hardness: 6 to 10 dGH

    $ tmp/main examples/tank.json examples/species.csv examples/crowded.csv
    FAIL: territory
      Blue ram (2 fish): defends 450 cm² each, 900 cm² in all
      Kribensis (2 fish): defends 400 cm² each, 800 cm² in all
      Bristlenose pleco (1 fish): defends 600 cm² each, 600 cm² in all
    That takes 2300 cm² of floor, and the tank has 1800 cm².
    Remove any one of these species, and the rest of this list passes.

It shows one conflict, so run it again after each change to the plan. It exits with 0 for a pass, 1
for a rejection, 2 for a mistake in the input, and 3 if the verdict couldn't be written.

**The tank** is JSON. `water` is optional, and can limit any of `temperature`, `ph` and `hardness`
to what the customer can provide.

    { "floor_cm2": 1800, "water": { "hardness": { "min": 6, "max": 20 } } }

**The species table** is CSV with these columns. The figures in examples/ are only illustrations.

| Column | What it holds |
|-|-|
| `name` | Matched without regard to case, or to the spaces around it |
| `temp_min`, `temp_max` | The temperature that it tolerates, in °C |
| `ph_min`, `ph_max` | The pH that it tolerates, from 0 to 14 |
| `hardness_min`, `hardness_max` | The hardness that it tolerates, in dGH |
| `min_shoal` | The smallest group that it thrives in, or 1 if it can live alone |
| `territory_cm2` | The floor that each fish defends, or 0 |
| `adult_cm` | Its adult length |
| `largest_prey_cm` | The length of the largest fish that it will eat, or 0 |

**The proposal** is CSV with the columns `species` and `count`. Lines for the same species add up.

Measurements are exact, with up to two decimal places. Every limit includes its end: ranges that
touch agree, territories may fill the floor, and a fish of exactly `largest_prey_cm` gets eaten.

## The library
Import the modules in src/ by their paths. They do no input or output, apart from main.stet.
[examples/demo.stet](examples/demo.stet) is a whole program that uses them.

| Module | What it offers |
|-|-|
| `stocking` | `check(tank, table, proposal)`, which gives `:accepted(water)` or `:rejected(conflict)`. It fails for a species that isn't in the table, or counts that overflow an Int |
| `rules` | `Tank`, `Rule`, and `Conflict { rule, groups }`, with the rules as the proofs state them |
| `species`, `water`, `plans` | `Species`, `SpeciesTable`, `Water`, `Range`, and `Request`, which is a line of a proposal |
| `formats` | `read_tank`, `read_species` and `read_proposal`, for text in the formats above |
| `report` | `describe(tank, verdict)`, the text that the command prints |

## What's proved
These hold for every tank, table and proposal that's given to `stocking.check`:
- The plan that's judged has just the species that were asked for, with all their fish.
- It passes exactly when all four rules hold.
- The water that comes with a pass is exactly the water that suits the tank and every fish.
- A rejection names species of the plan, each once and with its full head count. They break the
  named rule on their own, and without any one of them the rest of them pass all four rules.
- Reordering the proposal changes neither the verdict nor the conflict that's shown.
- Once the plan has been put together, judging it always ends, and never panics.

## What's only tested
Reading the files, which spellings count as the same name, the wording and numbers of the report,
the exit codes, and speed (a plan of 200,000 species takes under a second). Verdicts are also
compared with a slow, separate model of the rules. The ranges of numbers are checked at run time, as
they're read.
