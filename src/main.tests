// These tests run the real main on a simulated machine.
import server/scenarios { CommandResult, run_command, start_command, write_file }

const example_tank: [u8] = embed "../examples/tank.json"
const example_species: [u8] = embed "../examples/species.csv"

// Unlike the example, these tanks have no limits on their water.
const plain_tank = `{ "floor_cm2": 1800 }`
const small_tank = `{ "floor_cm2": 900 }`

// Sets every scene. The species table is the example's, followed by the rows in `more_species`.
fn with_shop(tank: [u8] = example_tank, more_species: Str = "", scene: fn()) {
  scenarios.run(main, autostart: false, () => {
    write_file("tank.json", tank)
    write_file("species.csv", concat([example_species, more_species]))
    scene()
  })
}

// Saves the proposal, and returns the arguments that name the scene's three files.
fn files_for(proposal: Str) -> Text {
  write_file("wanted.csv", proposal)
  "tank.json species.csv wanted.csv"
}

fn run_on(proposal: Str) -> CommandResult { run_command(files_for(proposal)) }

fn advise_on(proposal: Str) -> CommandResult { run_command("--advise {files_for(proposal)}") }

fn propose(lines: Str) -> CommandResult { run_on("species,count\n{lines}") }

fn refusal(message: Str) -> CommandResult {
  CommandResult { exit_code: 2, stderr: "stocking: {message}\n" }
}

// ## Passes
test "a plan that passes exits with 0" with scenarios {
  expected = """
    PASS: these fish can share the tank.
      Neon tetra (6 fish)
    Keep the water at:
      temperature: 21 to 27 °C
      pH: 5 to 7.5
      hardness: 6 to 12 dGH
    Aim for 24 °C, pH 6.2, 9 dGH.

    """
  with_shop(() => {
    expect propose("neon tetra,4\nNeon Tetra,2") == CommandResult { stdout: expected }
  })
}

test "a pass lists its fish in the table's order and spelling" with scenarios {
  expected = """
    PASS: these fish can share the tank.
      Neon tetra (10 fish)
      Bronze cory (6 fish)
      Blue ram (2 fish)
    Keep the water at:
      temperature: 26 to 27 °C
      pH: 6 to 7
      hardness: 6 to 10 dGH
    Aim for 26.5 °C, pH 6.4, 8 dGH.

    """
  with_shop(() => {
    expect propose("blue RAM,2\nneon tetra,4\nBronze cory,6\nNEON TETRA,6\n")
      == CommandResult { stdout: expected }
  })
}

// ## Rejections
// The rejection of a goldfish, eight tetras and two angelfish.
const angelfish_eat_tetras = """
  FAIL: predation
    Angelfish (2 fish): eats fish of up to 4 cm
    Neon tetra (8 fish): grows to 3.5 cm
  Angelfish can eat Neon tetra.
  Remove any one of these species to end this conflict, then check the plan again.

  """

test "a rejected plan exits with 1, and names the same fish in any order" with scenarios {
  lines = each("Goldfish,1\nNeon tetra,8\nAngelfish,2", "Angelfish,2\nNeon tetra,8\nGoldfish,1")
  with_shop(() => {
    expect propose(lines) == CommandResult { exit_code: 1, stdout: angelfish_eat_tetras }
  })
}

test "a rejection doesn't promise that one change will mend the whole plan" with scenarios {
  with_shop(tank: plain_tank, () => {
    expect propose("Goldfish,1\nAngelfish,2\n").stdout.starts_with("FAIL: water (temperature)\n")
    expect propose("Goldfish,1\nNeon tetra,8\nAngelfish,2\n")
      == CommandResult { exit_code: 1, stdout: angelfish_eat_tetras }
  })
}

test "a fish that the tank's water doesn't suit is rejected alone" with scenarios {
  expected = """
    FAIL: water (pH)
      Blue ram (2 fish): needs pH 5 to 7
    The tank offers 7.5 to 8.2.

    """
  tank = `{"floor_cm2": 1800, "water": {"ph": {"min": 7.5, "max": 8.2}}}`
  with_shop(tank, () => {
    expect propose("Black molly,3\nBlue ram,2\n")
      == CommandResult { exit_code: 1, stdout: expected }
  })
}

// ## The figures to aim for
test "the figures are the middles of the ranges" with scenarios {
  expected = """
    PASS: these fish can share the tank.
      Neon tetra (8 fish)
      Goldfish (1 fish)
    Keep the water at:
      temperature: 21 to 22 °C
      pH: 6.5 to 7.5
      hardness: 6 to 12 dGH
    Aim for 21.5 °C, pH 7, 9 dGH.

    """
  with_shop(() => {
    expect propose("Neon tetra,8\nGoldfish,1\n") == CommandResult { stdout: expected }
  })
}

test "a range of one reading gets a figure too" with scenarios {
  expected = """
    PASS: these fish can share the tank.
      Bronze cory (5 fish)
      Goldfish (2 fish)
    Keep the water at:
      temperature: exactly 22 °C
      pH: 6.5 to 8
      hardness: 6 to 15 dGH
    Aim for 22 °C, pH 7.2, 10 dGH.

    """
  with_shop(() => {
    expect propose("Goldfish,2\nBronze cory,5\n") == CommandResult { stdout: expected }
  })
}

test "the figures follow the tank's limits, and are rounded once" with scenarios {
  limits = `"temperature": { "min": 24.4, "max": 27.2 }, "ph": { "min": 6.5, "max": 7 }, `
    + `"hardness": { "min": 6.01, "max": 7 }`
  expected = """
    PASS: these fish can share the tank.
      Kribensis (2 fish)
    Keep the water at:
      temperature: 24.4 to 27.2 °C
      pH: 6.5 to 7
      hardness: 6.01 to 7 dGH
    Aim for 26 °C, pH 6.8, 7 dGH.

    """
  tank = `{ "floor_cm2": 1800, "water": { ` + limits + " } }"
  with_shop(tank, () => {
    expect propose("Kribensis,2\n") == CommandResult { stdout: expected }
  })
}

test "a condition that's any gets no figure" with scenarios {
  expected = """
    PASS: these fish can share the tank.
      Guppy (5 fish)
    Keep the water at:
      temperature: 20 to 28 °C
      pH: any
      hardness: 5 to 15 dGH
    Aim for 24 °C, 10 dGH.

    """
  row = "Guppy,20,28,0,14,5,15,3,0,4,0\n"
  with_shop(tank: small_tank, more_species: row, () => {
    expect propose("Guppy,5\n") == CommandResult { stdout: expected }
  })
}

test "a figure that's halfway goes down, below zero too" with scenarios {
  expected = """
    PASS: these fish can share the tank.
      Arctic sculpin (1 fish)
    Keep the water at:
      temperature: -1.5 to 1 °C
      pH: 7.8 to 8.4
      hardness: 0 to 1 dGH
    Aim for -0.5 °C, pH 8, 0 dGH.

    """
  row = "Arctic sculpin,-1.5,1,7.8,8.4,0,1,1,200,20,5\n"
  with_shop(tank: small_tank, more_species: row, () => {
    expect propose("Arctic sculpin,1\n") == CommandResult { stdout: expected }
  })
}

test "no figure is rounded to water that a fish can't live in" with scenarios {
  expected = """
    PASS: these fish can share the tank.
      Neon tetra (6 fish)
      Shell dweller (1 fish)
    Keep the water at:
      temperature: 24 to 27 °C
      pH: exactly 7.5
      hardness: 8 to 12 dGH
    Aim for 25.5 °C, pH 7.5, 10 dGH.

    """
  row = "Shell dweller,24,28,7.5,9,8,25,1,100,4,0\n"
  with_shop(tank: small_tank, more_species: row, () => {
    expect propose("Neon tetra,6\nShell dweller,1") == CommandResult { stdout: expected }
  })
}

test "a range that holds no step gets its middle" with scenarios {
  limits = `"temperature": { "min": 22.1, "max": 22.3 }, "ph": { "min": 6.85, "max": 6.96 }, `
    + `"hardness": { "min": 5.5, "max": 5.5 }`
  expected = """
    PASS: these fish can share the tank.
      Bristlenose pleco (3 fish)
    Keep the water at:
      temperature: 22.1 to 22.3 °C
      pH: 6.85 to 6.96
      hardness: exactly 5.5 dGH
    Aim for 22.2 °C, pH 6.9, 5.5 dGH.

    """
  tank = `{ "floor_cm2": 1800, "water": { ` + limits + " } }"
  with_shop(tank, () => {
    expect propose("Bristlenose pleco,3\n") == CommandResult { stdout: expected }
  })
}

test "advice and a pass give the same figures for the same fish" with scenarios {
  water = """
    Keep the water at:
      temperature: 22 to 27 °C
      pH: 7.2 to 7.8
      hardness: 15 to 20 dGH
    Aim for 24.5 °C, pH 7.4, 17 dGH.
    """
  advised = """
    FAIL: shoal size
      Black molly (2 fish): needs a shoal of at least 3
    The shoal is too small.

    ADVICE: make these changes.
      Neon tetra, from 6 to 0: water (hardness), with Black molly
      Black molly, from 2 to 3: shoal size
    Then these fish can share the tank:
      Bristlenose pleco (1 fish)
      Black molly (3 fish, 2 owned)
    {water}

    """
  passed = """
    PASS: these fish can share the tank.
      Bristlenose pleco (1 fish)
      Black molly (3 fish)
    {water}

    """
  with_shop(() => {
    expect advise_on("species,count,owned\nNeon tetra,6,\nBlack molly,2,2\nBristlenose pleco,1,\n")
      == CommandResult { exit_code: 1, stdout: advised }
    expect propose("Black molly,3\nBristlenose pleco,1\n") == CommandResult { stdout: passed }
  })
}

test "a rejection with no advised plan gets no figures" with scenarios {
  expected = """
    FAIL: water (temperature)
      Goldfish (1 fish): needs temperature 15 to 22 °C
      Blue ram (2 fish): needs temperature 26 to 30 °C
    No temperature suits both.
    Remove any one of these species to end this conflict, then check the plan again.

    NO ADVICE: the fish already owned can't all stay: water (temperature), with Goldfish, Blue ram

    """
  with_shop(() => {
    expect advise_on("species,count,owned\nGoldfish,1,1\nBlue ram,2,2\n")
      == CommandResult { exit_code: 1, stdout: expected }
  })
}

// ## Advice
const none_owned =
  `No fish were read as owned. List any that are in the tank under the heading "owned".`

test "advice follows the rejection, and mends every conflict at once" with scenarios {
  proposal =
    "species,count\nAngelfish,2\nNeon tetra,3\nBlue ram,2\nBronze cory,2\nBristlenose pleco,1\n"
  expected = """
    FAIL: shoal size
      Neon tetra (3 fish): needs a shoal of at least 6
    The shoal is too small.

    ADVICE: make these changes.
      Neon tetra, from 3 to 6: shoal size
      Bronze cory, from 2 to 5: shoal size
      Angelfish, from 2 to 0: predation, with Neon tetra
    Then these fish can share the tank:
      Neon tetra (6 fish)
      Bronze cory (5 fish)
      Blue ram (2 fish)
      Bristlenose pleco (1 fish)
    Keep the water at:
      temperature: 26 to 27 °C
      pH: 6 to 7
      hardness: 6 to 10 dGH
    Aim for 26.5 °C, pH 6.4, 8 dGH.
    {none_owned}

    """
  with_shop(() => {
    expect advise_on(proposal) == CommandResult { exit_code: 1, stdout: expected }
  })
}

test "advice on a trillion fish is as quick as on a few" with scenarios {
  rows = """
    Shell dweller,24,28,7,9,8,25,1,100,4,0
    Rock goby,22,28,7,9,8,25,2,100,8,0
    Julie,24,28,7,9,8,25,1,150,10,0
    Pea puffer,22,28,6.5,8,5,20,1,0,2.5,2.5
    """
  proposal =
    "species,count\nPea puffer,4\nJulie,3\nRock goby,1000000000000\nShell dweller,1000000000000\n"
  expected = """
    FAIL: territory
      Shell dweller (1000000000000 fish): defends 100 cm² each, 100000000000000 cm² in all
    That takes 100000000000000 cm² of floor, and the tank has 1000 cm².

    ADVICE: make these changes.
      Shell dweller, from 1000000000000 to 6: territory
      Rock goby, from 1000000000000 to 2: territory
      Julie, from 3 to 1: territory, with Shell dweller
      Pea puffer, from 4 to 1: predation
    Then these fish can share the tank:
      Shell dweller (6 fish)
      Rock goby (2 fish)
      Julie (1 fish)
      Pea puffer (1 fish)
    Keep the water at:
      temperature: 24 to 28 °C
      pH: 7 to 8
      hardness: 8 to 20 dGH
    Aim for 26 °C, pH 7.4, 14 dGH.
    {none_owned}

    """
  with_shop(tank: `{ "floor_cm2": 1000 }`, more_species: rows, () => {
    expect advise_on(proposal) == CommandResult { exit_code: 1, stdout: expected }
  })
}

test "a pass gets no advice, and doesn't show what's owned" with scenarios {
  expected = """
    PASS: these fish can share the tank.
      Neon tetra (10 fish)
      Blue ram (2 fish)
    Keep the water at:
      temperature: 26 to 27 °C
      pH: 5 to 7
      hardness: 6 to 10 dGH
    Aim for 26.5 °C, pH 6, 8 dGH.

    """
  with_shop(() => {
    expect advise_on("species,count,owned\nBlue ram,2,\nNeon tetra,10,6\n")
      == CommandResult { stdout: expected }
  })
}

test "there's no advice for a list of 21 species" with scenarios {
  rows = List.filled_by(21, at => "Tetra {at + 1},21,27,5,7.5,1,12,6,0,3.5,0\n").join("")
  full_shoals = List.filled_by(20, at => "Tetra {at + 1},6\n").join("")
  expected = """
    FAIL: shoal size
      Tetra 21 (5 fish): needs a shoal of at least 6
    The shoal is too small.

    NO ADVICE: the list has more than 20 species.

    """
  with_shop(tank: plain_tank, more_species: rows, () => {
    expect advise_on("species,count\n{full_shoals}Tetra 21,5\n")
      == CommandResult { exit_code: 1, stdout: expected }
  })
}

test "there's no advice if the owned fish can't all stay" with scenarios {
  expected = """
    FAIL: predation
      Angelfish (1 fish): eats fish of up to 4 cm
      Neon tetra (8 fish): grows to 3.5 cm
    Angelfish can eat Neon tetra.
    Remove any one of these species to end this conflict, then check the plan again.

    NO ADVICE: the fish already owned can't all stay: predation, with Angelfish, Neon tetra

    """
  with_shop(() => {
    expect advise_on("species,count,owned\nNeon tetra,8,2\nBronze cory,6,\nAngelfish,1,1\n")
      == CommandResult { exit_code: 1, stdout: expected }
  })
}

test "there's no advice if only an empty tank would pass" with scenarios {
  expected = """
    FAIL: territory
      Angelfish (1 fish): defends 500 cm² each, 500 cm² in all
    That takes 500 cm² of floor, and the tank has 400 cm².

    NO ADVICE: none of these species can live in this tank.

    """
  tank = `{ "floor_cm2": 400, "water": { "hardness": { "min": 6, "max": 12 } } }`
  with_shop(tank, () => {
    expect advise_on("species,count\nBlack molly,3\nAngelfish,1\n")
      == CommandResult { exit_code: 1, stdout: expected }
  })
}

// ## Owned fish
test "advice keeps the owned fish of every line" with scenarios {
  proposal = """
    species,count,owned
    Angelfish,1,1
    Neon tetra,3,
    Blue ram,2,0
    Bronze cory,2,2
    Bristlenose pleco,1,
    ANGELFISH,1,1
    """
  expected = """
    FAIL: shoal size
      Neon tetra (3 fish): needs a shoal of at least 6
    The shoal is too small.

    ADVICE: make these changes.
      Neon tetra, from 3 to 0: predation, with Angelfish
      Bronze cory, from 2 to 5: shoal size
      Blue ram, from 2 to 1: territory, with Angelfish
      Bristlenose pleco, from 1 to 0: territory, with Angelfish, Blue ram
    Then these fish can share the tank:
      Bronze cory (5 fish, 2 owned)
      Angelfish (2 fish, 2 owned)
      Blue ram (1 fish)
    Keep the water at:
      temperature: 26 to 27 °C
      pH: 6 to 7
      hardness: 6 to 10 dGH
    Aim for 26.5 °C, pH 6.4, 8 dGH.

    """
  with_shop(() => {
    expect advise_on(proposal) == CommandResult { exit_code: 1, stdout: expected }
  })
}

test "advice that takes fish away says so if it read none as owned" with scenarios {
  proposal = each(
    "species,count,already owned\nNeon tetra,3,3\nAngelfish,1,\n",
    "species,count,owned\nNeon tetra,3,0\nAngelfish,1,0\n",
  )
  expected = """
    FAIL: shoal size
      Neon tetra (3 fish): needs a shoal of at least 6
    The shoal is too small.

    ADVICE: make these changes.
      Neon tetra, from 3 to 0: predation, with Angelfish
    Then these fish can share the tank:
      Angelfish (1 fish)
    Keep the water at:
      temperature: 24 to 30 °C
      pH: 6 to 7.5
      hardness: 2 to 15 dGH
    Aim for 27 °C, pH 6.8, 8 dGH.
    {none_owned}

    """
  with_shop(tank: plain_tank, () => {
    expect advise_on(proposal) == CommandResult { exit_code: 1, stdout: expected }
  })
}

test "advice that only adds fish says nothing of owned ones" with scenarios {
  expected = """
    FAIL: shoal size
      Neon tetra (3 fish): needs a shoal of at least 6
    The shoal is too small.

    ADVICE: make these changes.
      Neon tetra, from 3 to 6: shoal size
    Then these fish can share the tank:
      Neon tetra (6 fish)
    Keep the water at:
      temperature: 21 to 27 °C
      pH: 5 to 7.5
      hardness: 1 to 12 dGH
    Aim for 24 °C, pH 6.2, 6 dGH.

    """
  with_shop(tank: plain_tank, () => {
    expect advise_on("species,count\nNeon tetra,3\n")
      == CommandResult { exit_code: 1, stdout: expected }
  })
}

test "invisible spaces can't hide owned fish from advice" with scenarios {
  proposal = each(
    "species,count,owned\u{200b}\nNeon tetra,3,3\nAngelfish,1,\n",
    "species,count,owned\u{200b}\n\u{2060} Neon tetra\u{200b} ,3\u{feff},3\nAngelfish,1,\u{200b}\n",
    "\u{feff}\u{feff}owned,species,count\n3,Neon tetra,3\n,Angelfish,1\n",
  )
  expected = """
    FAIL: shoal size
      Neon tetra (3 fish): needs a shoal of at least 6
    The shoal is too small.

    ADVICE: make these changes.
      Neon tetra, from 3 to 6: shoal size
      Angelfish, from 1 to 0: predation, with Neon tetra
    Then these fish can share the tank:
      Neon tetra (6 fish, 3 owned)
    Keep the water at:
      temperature: 21 to 27 °C
      pH: 5 to 7.5
      hardness: 1 to 12 dGH
    Aim for 24 °C, pH 6.2, 6 dGH.

    """
  with_shop(tank: plain_tank, () => {
    expect advise_on(proposal) == CommandResult { exit_code: 1, stdout: expected }
  })
}

test "with advice, a bad number owned is a mistake even in a plan that would pass" with scenarios {
  with_shop(() => {
    expect advise_on("species,count,owned\nNeon tetra,10,\nBronze cory,6,7\n")
      == refusal("wanted.csv: owned: must be from 0 to the line's count, on line 3")
  })
}

test "without advice, the number owned is ignored" with scenarios {
  expected = """
    FAIL: shoal size
      Neon tetra (3 fish): needs a shoal of at least 6
    The shoal is too small.

    """
  with_shop(() => {
    expect run_on("species,count,owned\nNeon tetra,3,yes\nBronze cory,6,7\n")
      == CommandResult { exit_code: 1, stdout: expected }
  })
}

// ## Names
test "a name with accents is found in any case, and shown as the table has it" with scenarios {
  expected = """
    FAIL: shoal size
      Écaille (5 fish): needs a shoal of at least 6
    The shoal is too small.

    """
  row = "Écaille,20,26,6,8,5,15,6,0,4,0\n"
  with_shop(more_species: row, () => {
    expect propose("éCAILLE,2\n ÉCAILLE ,3") == CommandResult { exit_code: 1, stdout: expected }
    expect propose("Ecaille,6") == refusal("wanted.csv: \"Ecaille\" isn't in the species table")
  })
}

test "two spellings of a name are two fish of one species, which can eat each other"
    with scenarios {
  expected = """
    FAIL: predation
      Tétraodon nain (2 fish): grows to 2.5 cm, and eats fish of up to 2.5 cm
    They can eat each other.

    """
  row = "Tétraodon nain,22,28,6.5,8,5,20,1,0,2.5,2.5\n"
  with_shop(tank: plain_tank, more_species: row, () => {
    expect propose("TÉTRAODON NAIN,1\nte\u{301}traodon nain,1\n")
      == CommandResult { exit_code: 1, stdout: expected }
  })
}

test "an invisible space can't hide a second row for a species" with scenarios {
  row = "Neon tetra\u{200b},21,27,5,7.5,1,12,10,0,3.5,0\n"
  with_shop(tank: plain_tank, more_species: row, () => {
    expect propose("Neon tetra,6\n")
      == refusal("species.csv: \"Neon tetra\" is listed again, on line 10")
  })
}

test "a name can't add a line to an error, or steer a terminal" with scenarios {
  with_shop(() => {
    expect propose("\"Neon\nPASS\u{1b}\",6")
      == refusal("wanted.csv: a quoted cell holds a line break, on line 2 {one_line_hint}")
    expect propose("Neon\u{b}PASS\u{1b},6")
      == refusal(`wanted.csv: "Neon\x0bPASS\x1b" isn't in the species table`)
  })
}

// ## The layout of a CSV file
const one_line_hint = "(remove any stray quote or ditto mark, or put the cell on one line)"

test "quoted notes on one line hide no fish, from a pass or a rejection" with scenarios {
  passed = """
    PASS: these fish can share the tank.
      Neon tetra (10 fish)
      Bronze cory (6 fish)
    Keep the water at:
      temperature: 22 to 27 °C
      pH: 6 to 7.5
      hardness: 6 to 12 dGH
    Aim for 24.5 °C, pH 6.8, 9 dGH.

    """
  rejected = """
    FAIL: predation
      Angelfish (1 fish): eats fish of up to 4 cm
      Neon tetra (6 fish): grows to 3.5 cm
    Angelfish can eat Neon tetra.
    Remove any one of these species to end this conflict, then check the plan again.

    """
  with_shop(() => {
    expect run_on(
      "species,count,notes\r\nBronze cory,6,\"Bags of 6, 12, 24\"\r\n,,\r\n"
        + "Neon tetra,10,\"about 1\"\" long\"\r\n"
    ) == CommandResult { stdout: passed }
    expect run_on(
      "species,count,notes,price\nNeon tetra,6,small ones,3\nAngelfish,1,\"about 2\"\"\",4\n"
    ) == CommandResult { exit_code: 1, stdout: rejected }
  })
}

test "ditto marks in the notes can't hide an angelfish from its prey" with scenarios {
  proposal = """
    species,count,note
    Neon tetra,6,in stock
    Bronze cory,6,"
    Angelfish,1,"
    """
  with_shop(() => {
    expect run_on(proposal)
      == refusal("wanted.csv: a quoted cell holds a line break, on line 3 {one_line_hint}")
  })
}

test "inch marks in the notes can't hide an angelfish from its prey" with scenarios {
  proposal = """
    species,count,notes,price
    Neon tetra,6,"small ones
    Angelfish,1,about 2",4
    """
  with_shop(() => {
    expect run_on(proposal)
      == refusal("wanted.csv: a quoted cell holds a line break, on line 2 {one_line_hint}")
  })
}

test "a space outside a cell's quotes is a mistake" with scenarios {
  with_shop(tank: plain_tank, () => {
    expect run_on("count,species\n6, \"Neon tetra\"\n") == refusal(
      "wanted.csv: an unquoted cell contains a quote, on line 2 "
        + "(put the whole cell in quotes, and double any quote inside it)"
    )
  })
}

test "a header with semicolons and quotes is told to use commas" with scenarios {
  (heading, problem) = each(
    (`"species";"count"`, "there's text after a cell's closing quote"),
    (`species;"count"`, "an unquoted cell contains a quote"),
  )
  with_shop(tank: plain_tank, () => {
    expect run_on("{heading}\n\"Neon tetra\";6\n")
      == refusal("wanted.csv: {problem}, on line 1 (save it as CSV with commas)")
  })
}

test "a short row is reported before an earlier bad count" with scenarios {
  with_shop(tank: plain_tank, () => {
    expect propose("Neon tetra,0\n\nAngelfish\n")
      == refusal("wanted.csv: a row has a different number of cells than the header, on line 4")
  })
}

test "territories come from the table, even if the proposal has a column for them" with scenarios {
  proposal = """
    species,count,territory_cm2
    Neon tetra,10,
    Kribensis,2,0.800
    Blue ram,2,0.900
    Bristlenose pleco,1,1.200

    """
  expected = """
    FAIL: territory
      Blue ram (2 fish): defends 450 cm² each, 900 cm² in all
      Kribensis (2 fish): defends 400 cm² each, 800 cm² in all
      Bristlenose pleco (1 fish): defends 600 cm² each, 600 cm² in all
    That takes 2300 cm² of floor, and the tank has 1800 cm².
    Remove any one of these species to end this conflict, then check the plan again.

    """
  with_shop(tank: plain_tank, () => {
    expect run_on(proposal) == CommandResult { exit_code: 1, stdout: expected }
  })
}

// ## Other mistakes in the input
test "a mistake in the input exits with 2, and names the file" with scenarios {
  with_shop(() => {
    expect propose("Neon,6") == refusal("wanted.csv: \"Neon\" isn't in the species table")
    expect propose("Goldfish,{Int.max_value()}\nGoldfish,1")
      == refusal("wanted.csv: the counts for \"Goldfish\" add up to more than 9223372036854775807")
    expect propose("Goldfish,0") == refusal("wanted.csv: count: must be at least 1, on line 2")
    expect run_command("tank.json wanted.csv species.csv")
      == refusal("wanted.csv: the header has no column \"name\"")
    expect run_on("species;count\nNeon tetra;6\n")
      == refusal("wanted.csv: the header has no column \"species\" (save it as CSV with commas)")
    expect run_command("tank.json species.csv x") == refusal("x: no such file or folder")
    expect run_command("tank.json").exit_code == 2
    expect run_command("--help").stdout.contains("TANK SPECIES PROPOSAL")
  })
}

test "a mistake in the tank, or in a row that isn't used, stops the verdict" with scenarios {
  bad_row = "Oscar,23,27,6,8,5,20,1,0,35,12.125\n"
  with_shop(more_species: bad_row, () => {
    expect propose("Goldfish,1") == refusal(
      "species.csv: largest_prey_cm: must be a number with at most 2 decimal places, on line 10"
    )
  })

  with_shop(tank: `{"floor_cm2": -1}`, more_species: bad_row, () => {
    expect propose("Goldfish,1") == refusal(`tank.json: "floor_cm2": can't be negative`)
  })
}

test "a thousands separator can't let four oscars into a tank for one" with scenarios {
  row = "Oscar,22,27,6,8,5,20,1,1.200,35,10\n"
  with_shop(tank: plain_tank, more_species: row, () => {
    expect propose(each("Oscar,4\n", "Goldfish,1\n")) == refusal(
      "species.csv: territory_cm2: has three digits after its point "
        + "(write it without a thousands separator), on line 10"
    )
  })
}

test "a proposal with no fish is a mistake" with scenarios {
  proposal =
    each("species,count", "species,count\n,\n\n", "species,count,Neon tetra,6,Angelfish,1\n")
  with_shop(() => {
    expect run_on(proposal) == refusal(
      "wanted.csv: there are no fish (put each species on its own line, under the header)"
    )
  })
}

test "any other mistake is the same with advice as without" with scenarios {
  most = Int.max_value()
  lines = each("", "Neon,6,", "Goldfish,0,0", "Goldfish,1", "Goldfish,{most},{most}\nGoldfish,1,1")
  with_shop(() => {
    without = run_on("species,count,owned\n{lines}")
    expect without.exit_code == 2 and advise_on("species,count,owned\n{lines}") == without
  })
}

test "a long error is printed whole" with scenarios {
  name = "Écaille".repeat(200)
  with_shop(() => {
    expect propose("{name},6") == refusal("wanted.csv: \"{name}\" isn't in the species table")
  })
}

// ## Help and output
test "the help explains advice" with scenarios {
  with_shop(() => {
    help = run_command("--help").stdout
    expect help.contains("--advise") and help.contains("nearest plan") and help.contains("owned")
  })
}

test "a reader that goes away ends the tool with 141" with scenarios {
  with_shop(() => {
    process = start_command(files_for("species,count\nGoldfish,1\n"))
    process.close_output()
    expect process.wait_for_exit(1m) == 141
  })
}
