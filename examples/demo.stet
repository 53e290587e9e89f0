// Uses the library with no files: can an angelfish live with some neon tetras?
import ../advice
import ../plans { Request }
import ../report
import ../rules { Tank }
import ../species { Species, SpeciesTable }
import ../stocking
import ../water { Range, Water }

fn main() {
  tropical = Water { temperature: Range { min: 24, max: 27 } }
  known = SpeciesTable([
    Species {
      name: "Neon tetra",
      water: tropical,
      min_shoal: 6,
      territory: 0,
      adult_size: 3.5,
      largest_prey: 0,
    },
    Species {
      name: "Angelfish",
      water: tropical,
      min_shoal: 1,
      territory: 500,
      adult_size: 15,
      largest_prey: 4,
    },
  ])
  tank = Tank { floor: 1800 }
  proposal = [
    Request { species: "Neon tetra", count: 8, owned: 3 },
    Request { species: "Angelfish", count: 1 },
  ]

  verdict = stocking.check(tank, known, proposal)
  Console.print(report.describe(tank, verdict).trim_end())
  if verdict is :rejected(conflict) {
    Console.print("Leave out {conflict.groups.map(group => group.species.name).join(" or ")}.")
  }

  if advice.advise(tank, known, proposal) is some(given) {
    Console.print(report.describe_advice(given).trim_end())
    if given is :revise(revision) {
      for line in revision.proposal {
        Console.print("Buy {line.count - line.owned} {line.species}.")
      }
    }
  }
}
