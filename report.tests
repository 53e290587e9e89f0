import random
import ./advice { advise }
import ./samples {
  ask, defending, draw_tank, draw_wishes, easygoing, medium, proposal_of, range, table_of, wish,
}
import ./species { Species, SpeciesTable }
import ./stocking
import ./water { Reading }
import ./wishes { Wish }

fn report_on(wishes: [Wish], tank: Tank = medium) -> Text {
  describe(tank, stocking.check(tank, table_of(wishes), proposal_of(wishes)))
}

fn liking(name: Str, water: Water) -> Species { Species { ..easygoing(name), water } }

const no_bystanders =
  "Remove any one of these species to end this conflict, then check the plan again.\n"

test "a pass gives the fish, and the water to keep" {
  guppy = liking("Guppy", Water { temperature: range(20, 28.5), ph: range(7, 7) })
  expect report_on([wish(guppy, 3)]) == """
    PASS: these fish can share the tank.
      Guppy (3 fish)
    Keep the water at:
      temperature: 20 to 28.5 °C
      pH: exactly 7
      hardness: any
    Aim for 24 °C, pH 7.

    """
}

test "a limit at just one end isn't called any" {
  water = Water { temperature: range(-0.5, 100), ph: range(6.5, 14), hardness: range(0, 8) }
  expect report_on([wish(liking("Ram", water), 1)]) == """
    PASS: these fish can share the tank.
      Ram (1 fish)
    Keep the water at:
      temperature: -0.5 to 100 °C
      pH: 6.5 to 14
      hardness: 0 to 8 dGH
    Aim for 49.5 °C, pH 10.2, 4 dGH.

    """
}

test "an empty plan passes, with no lines of fish" {
  expect report_on([]) == """
    PASS: these fish can share the tank.
    Keep the water at:
      temperature: any
      pH: any
      hardness: any

    """
}

type ShopRow = Int where 0 <= it < 4
type Bag = Int where 1 <= it <= 1_000_000

test "a pass lists each species that was asked for once, with all its fish, in any order" (
  wanted: List<(ShopRow, Bag)>,
  seed: u64,
) {
  names = ["Platy", "guppy", "Neon tetra", "Molly"]
  known = SpeciesTable(names.map(name => easygoing(name)))
  var proposal = wanted.map(((row, count)) => ask(names[row].upper_ascii(), count))
  text = describe(medium, stocking.check(medium, known, proposal))

  var listing = ""
  for at, name in names {
    total = wanted.sum(((row, count)) => if row == at { Int(count) } else { 0 })
    if total > 0 { listing.add("  {name} ({total} fish)\n") }
  }

  expect text.starts_with("PASS: these fish can share the tank.\n{listing}Keep the water at:\n")

  var rng = random.new(seed)
  rng.shuffle(edit proposal)
  expect describe(medium, stocking.check(medium, known, proposal)) == text
}

// What a customer would take one line of a pass to allow.
fn range_told(line: Str, prefix: Str, suffix: Str, unlimited: Range) -> Range? {
  words = try line.strip_prefix(prefix)
  if words == "any" { return unlimited }
  match (try words.strip_suffix(suffix)).words().list() {
    ["exactly", only] => range(try Reading.read(only), try Reading.read(only))
    [low, "to", high] => range(try Reading.read(low), try Reading.read(high))
    else => none
  }
}

test "the water in a pass reads back as the same water" (water: Water) {
  text = describe(medium, :accepted(Pass { groups: [], water }))
  (lines, unlimited) = (text.lines(), Water {})
  expect lines.size == if water == unlimited { 5 } else { 6 }
  expect range_told(lines[2], "  temperature: ", " °C", unlimited.temperature) == water.temperature
  expect range_told(lines[3], "  pH: ", "", unlimited.ph) == water.ph
  expect range_told(lines[4], "  hardness: ", " dGH", unlimited.hardness) == water.hardness
}

test "the line to aim for has a figure for just the conditions that aren't any" (drawn: Water) {
  unlimited = Water {}
  water = Water {
    temperature: each(drawn, unlimited).temperature,
    ph: each(drawn, unlimited).ph,
    hardness: each(drawn, unlimited).hardness,
  }

  lines = describe(medium, :accepted(Pass { groups: [], water })).lines()
  var figures = List<Text>()
  for at, (before, after) in [("", " °C"), ("pH ", ""), ("", " dGH")] {
    figure = water.aim(Condition.all[at]).text().without_trailing_zeros()
    if not lines[2 + at].ends_with(": any") { figures.push("{before}{figure}{after}") }
  }

  expect lines[5..].join("\n")
    == if figures.is_empty() { "" } else { "Aim for {figures.join(", ")}." }
}

test "a water conflict gives the ranges of the condition that it names" {
  ram = liking("Ram", Water { temperature: range(26, 30), ph: range(5, 7), hardness: range(1, 8) })
  (water, name, needs, offers) = each(
    (Water { temperature: range(18, 22) }, "temperature", "26 to 30 °C", "18 to 22 °C"),
    (Water { ph: range(7.5, 14) }, "pH", "5 to 7", "7.5 to 14"),
  )
  expect report_on([wish(ram, 2)], Tank { ..medium, water }) == """
    FAIL: water ({name})
      Ram (2 fish): needs {name} {needs}
    The tank offers {offers}.

    """
  expect report_on([wish(ram, 2), wish(liking("Other", water), 1)])
    .contains("\nNo {name} suits both.\n")
}

test "a water conflict gives both ranges" {
  soft = liking("Ram", Water { hardness: range(1, 8) })
  hard = Water { hardness: range(10, 25) }
  expect report_on([wish(liking("Molly", hard), 3), wish(soft, 2)]) == """
    FAIL: water (hardness)
      Ram (2 fish): needs hardness 1 to 8 dGH
      Molly (3 fish): needs hardness 10 to 25 dGH
    No hardness suits both.
    {no_bystanders}
    """
  expect report_on([wish(soft, 2)], Tank { ..medium, water: hard }) == """
    FAIL: water (hardness)
      Ram (2 fish): needs hardness 1 to 8 dGH
    The tank offers 10 to 25 dGH.

    """
}

test "a shoal conflict gives the minimum" {
  expect report_on([wish(Species { ..easygoing("Neon"), min_shoal: 6 }, 4)]) == """
    FAIL: shoal size
      Neon (4 fish): needs a shoal of at least 6
    The shoal is too small.

    """
}

test "a territory conflict adds up the floor" {
  ram = defending("Ram", 300.05)
  pleco = defending("Pleco", 400)
  expect report_on([wish(pleco, 1), wish(ram, 2)]) == """
    FAIL: territory
      Ram (2 fish): defends 300.05 cm² each, 600.1 cm² in all
      Pleco (1 fish): defends 400 cm² each, 400 cm² in all
    That takes 1000.1 cm² of floor, and the tank has 1000 cm².
    {no_bystanders}
    """
}

test "a conflict of three species lists and adds up all three" {
  stock = ["A", "B", "C"].map(name => wish(defending(name, 20), 2))
  expect report_on(stock, Tank { floor: 119.99 }) == """
    FAIL: territory
      A (2 fish): defends 20 cm² each, 40 cm² in all
      B (2 fish): defends 20 cm² each, 40 cm² in all
      C (2 fish): defends 20 cm² each, 40 cm² in all
    That takes 120 cm² of floor, and the tank has 119.99 cm².
    {no_bystanders}
    """
}

test "a predation conflict says who eats whom" {
  gulper = Species { ..easygoing("Gulper"), adult_size: 20, largest_prey: 25 }
  expect report_on([wish(easygoing("Neon"), 6), wish(gulper, 1)]) == """
    FAIL: predation
      Gulper (1 fish): eats fish of up to 25 cm
      Neon (6 fish): grows to 5 cm
    Gulper can eat Neon.
    {no_bystanders}
    """
  expect report_on([wish(gulper, 2)]) == """
    FAIL: predation
      Gulper (2 fish): grows to 20 cm, and eats fish of up to 25 cm
    They can eat each other.

    """
}

test "a customer whose plan still fails after a removal was told to check it again" {
  var rng = random.new(0), still_failing = 0
  for _ in 0..1000 {
    tank = draw_tank(edit rng)
    stock = draw_wishes(edit rng)
    text = report_on(stock, tank)
    if not text.contains("\nRemove ") { continue }

    for removed in stock.map(wish => wish.species) {
      rest = stock.filter(wish => wish.species != removed)
      if text.contains("\n  {removed.name} (") and report_on(rest, tank).starts_with("FAIL") {
        expect text.ends_with("check the plan again.\n") and not text.contains("pass")
        still_failing += 1
      }
    }
  }

  expect still_failing > 0
}

test "a name can't add a line to the report" {
  forged = Species { ..easygoing("Neon\nPASS"), min_shoal: 6 }
  expect report_on([wish(forged, 1)]).lines().size == 3
  expect report_on([wish(forged, 6)]).lines().size == 6
}

test "a name can't steer a terminal" {
  forged = Species { ..easygoing("Neon{each("\r", "\u{1b}", "\u{202e}")}PASS"), min_shoal: 6 }
  expect report_on([wish(forged, 1)]).contains("  Neon\u{fffd}PASS (1 fish)")
  expect report_on([wish(forged, 6)]).contains("\n  Neon\u{fffd}PASS (6 fish)\n")
}

test "a number reads back as the same number" (reading: Reading) {
  expect Reading.read(number(reading.units)) == reading
}

// Generated species may share a name, which a table would refuse.
fn numbered(drawn: [Wish]) -> List<Wish> {
  List.filled_by(drawn.size, at => Wish {
    ..drawn[at],
    species: Species { ..drawn[at].species, name: "{at}" },
  })
}

test "every verdict can be described" (tank: Tank, drawn: List<Wish>) {
  expect report_on(numbered(drawn), tank).lines().size >= 3
}

// ## Advice
// The text is empty for a pass, which gets no advice.
fn advice_text(wishes: [Wish], tank: Tank = medium) -> Text {
  describe_advice(advise(tank, table_of(wishes), proposal_of(wishes)) else return "")
}

test "advice lists the changes, then the fish and the water" {
  neon = Species { ..liking("Neon", Water { ph: range(5, 7) }), min_shoal: 6 }
  molly = liking("Molly", Water { ph: range(7.5, 8) })
  (ram, pleco, krib) = (defending("Ram", 300), defending("Pleco", 400), defending("Krib", 250))
  expect advice_text([
    wish(neon, 3, owned: 1),
    wish(molly, 4),
    wish(ram, 1),
    wish(pleco, 1, owned: 1),
    wish(krib, 2),
  ]) == """
    ADVICE: make these changes.
      Neon, from 3 to 6: shoal size
      Molly, from 4 to 0: water (pH), with Neon
      Krib, from 2 to 1: territory, with Pleco, Ram
    Then these fish can share the tank:
      Neon (6 fish, 1 owned)
      Ram (1 fish)
      Pleco (1 fish, 1 owned)
      Krib (1 fish)
    Keep the water at:
      temperature: any
      pH: 5 to 7
      hardness: any
    Aim for pH 6.

    """
}

test "when there's no advice, one line says why" {
  (ram, pleco) = (defending("Ram", 300), defending("Pleco", 1001))
  expect advice_text([wish(ram, 4, owned: 4)])
    == "NO ADVICE: the fish already owned can't all stay: territory, with Ram\n"
  expect advice_text([wish(ram, 1, owned: 1), wish(pleco, 1, owned: 1)], Tank { floor: 1300 })
    == "NO ADVICE: the fish already owned can't all stay: territory, with Pleco, Ram\n"
  expect advice_text([wish(pleco, 1)])
    == "NO ADVICE: none of these species can live in this tank.\n"
  expect describe_advice(:too_many_species) == "NO ADVICE: the list has more than 20 species.\n"
}

test "advice has the same water and figures as a pass of its fish" (seed: u64) {
  var rng = random.new(seed)
  (tank, wishes) = (draw_tank(edit rng), draw_wishes(edit rng))
  known = table_of(wishes)
  advice = advise(tank, known, proposal_of(wishes)) else return
  text = describe_advice(advice)
  expect text.contains("\nAim for ") == (advice is :revise(_))
  if advice is :revise(revision) {
    passed = describe(tank, stocking.check(tank, known, revision.proposal))
    expect text.trim_suffix(none_owned).lines().last_items(4) == passed.lines().last_items(4)
  }
}

const none_owned =
  "No fish were read as owned. List any that are in the tank under the heading \"owned\".\n"

test "advice shows the owned fish, or says that it read none if it takes any fish away" (
  seed: u64,
) {
  var rng = random.new(seed)
  (tank, wishes) = (draw_tank(edit rng), draw_wishes(edit rng))
  text = advice_text(wishes, tank)
  some(plan) = text.cut_text("Then these fish can share the tank:").1 else {
    expect not text.contains(none_owned)
    return
  }

  var takes_fish = false
  for wish in wishes {
    (count, rest) = fish_told(plan, wish.species.name) else (0, "fish)")
    expect rest == if wish.owned > 0 { "fish, {wish.owned} owned)" } else { "fish)" }
    if count < wish.asked { takes_fish = true }
  }

  is_due = takes_fish and wishes.all(wish => wish.owned == 0)
  expect text.ends_with(none_owned) == is_due
  expect text.count(none_owned) == if is_due { 1 } else { 0 }
}

// Returns the count on a species' line, and the words after it, or none if it's left out.
fn fish_told(plan: Str, name: Str) -> (Int, Text)? {
  from_count = try plan.cut_text("\n  {name} (").1
  (count, rest) = from_count.cut('\n').0.cut(' ')
  (try count.to_int(), "{try rest}")
}

test "a name can't add a line to advice, or steer a terminal" {
  mark = each("\n", "\r", "\u{1b}", "\u{202e}")
  (first, second) = (defending("A{mark}B", 400), defending("C{mark}D", 500))
  expect advice_text([wish(first, 2), wish(second, 1)]).starts_with("""
    ADVICE: make these changes.
      A\u{fffd}B, from 2 to 1: territory, with C\u{fffd}D
    Then these fish can share the tank:
      A\u{fffd}B (1 fish)
      C\u{fffd}D (1 fish)
    Keep the water at:
    """)
  expect advice_text([wish(first, 3, owned: 3)]).ends_with("stay: territory, with A\u{fffd}B\n")
}

test "all advice can be described" (tank: Tank, drawn: [Wish; 4]) {
  stock = numbered(drawn)
  passes = report_on(stock, tank).starts_with("PASS")
  expect advice_text(stock, tank).contains("ADVICE: ") == not passes
}
