// Puts a verdict, or advice, into words that shop staff can pass on to a customer.

pub module

import printf
import ./advice { Advice, Change, Revision, max_species }
import ./conflicts { floor_needed }
import ./plans { Group }
import ./rules { Conflict, Rule, Tank }
import ./stocking { Pass, Verdict }
import ./water { Condition, Range, Water }

// `verdict` has to be one that was given for this tank.
pub fn describe(tank: Tank, verdict: Verdict) -> Text {
  text_of(match verdict {
    :accepted(pass) => accepted_lines(pass)
    :rejected(conflict) => rejected_lines(tank, conflict)
  })
}

// The command prints this below the rejection and a blank line.
pub fn describe_advice(advice: Advice) -> Text {
  text_of(match advice {
    :revise(revision) => revision_lines(revision)
    :too_many_species => ["NO ADVICE: the list has more than {max_species} species."]
    :owned_conflict(conflict) => [
      "NO ADVICE: the fish already owned can't all stay: {reason_text(conflict.rule, conflict.groups)}",
    ]
    :nothing_fits => ["NO ADVICE: none of these species can live in this tank."]
  })
}

// Names come from the user's table, and mustn't be able to add a line or steer a terminal.
fn text_of(lines: List<Text>) -> Text {
  lines.map(line => printf.replace_control_chars(line) + "\n").join("")
}

// ## Passes
fn accepted_lines(pass: Pass) -> List<Text> {
  ["PASS: these fish can share the tank."]
    + pass.groups.map(group => "  {fish_text(group.species.name, group.count)}")
    + water_lines(pass.water)
}

// ## Rejections
fn rejected_lines(tank: Tank, conflict: Conflict) -> List<Text> {
  groups = conflict.groups
  var lines: List<Text> = ["FAIL: {rule_name(conflict.rule)}"]
  for at, group in groups {
    species = group.species
    fact = match conflict.rule {
      :water(condition) => "needs {label(condition)} {range_text(species.water, condition)}"
      :shoal => "needs a shoal of at least {species.min_shoal}"
      :territory =>
        "defends {area(species.territory.units)} each, {area(floor_needed(group))} in all"
      // A Conflict lists the eater and then its prey. A lone species is both.
      :predation => predation_fact(group, is_eater: at == 0, is_prey: at == groups.size - 1)
    }

    lines.push("  {fish_text(group.species.name, group.count)}: {fact}")
  }

  lines.push(summary(tank, conflict))
  if groups.size > 1 {
    lines.push("Remove any one of these species to end this conflict, then check the plan again.")
  }

  lines
}

fn predation_fact(group: Group, is_eater: Bool, is_prey: Bool) -> Text {
  eats = "eats fish of up to {number(group.species.largest_prey.units)} cm"
  grows = "grows to {number(group.species.adult_size.units)} cm"
  if is_eater and is_prey { "{grows}, and {eats}" } else if is_eater { eats } else { grows }
}

fn summary(tank: Tank, conflict: Conflict) -> Text {
  groups = conflict.groups
  match conflict.rule {
    :water(condition) if groups.size == 1 => "The tank offers {range_text(tank.water, condition)}."
    :water(condition) => "No {label(condition)} suits both."
    :shoal => "The shoal is too small."
    :territory => "That takes {area(groups.sum(floor_needed))} of floor, and the tank has {area(tank.floor.units)}."
    :predation if groups is [eater, prey] => "{eater.species.name} can eat {prey.species.name}."
    :predation => "They can eat each other."
  }
}

fn rule_name(rule: Rule) -> Text {
  match rule {
    :water(condition) => "water ({label(condition)})"
    :shoal => "shoal size"
    :territory => "territory"
    :predation => "predation"
  }
}

// ## Advice
fn revision_lines(revision: Revision) -> List<Text> {
  ["ADVICE: make these changes."]
    + revision.changes.map(change => "  {change_text(change)}")
    + ["Then these fish can share the tank:"]
    + revision.proposal.map(line => "  {fish_text(line.species, line.count, line.owned)}")
    + water_lines(revision.water)
    + none_owned_lines(revision)
}

fn change_text(change: Change) -> Text {
  name = change.species.name
  others = change.reason.groups.filter(group => group.species.name != name)
  "{name}, from {change.from} to {change.to}: {reason_text(change.reason.rule, others)}"
}

fn reason_text(rule: Rule, named: [Group]) -> Text {
  if named.is_empty() { return rule_name(rule) }
  "{rule_name(rule)}, with {named.map(group => group.species.name).join(", ")}"
}

// Owned fish that are listed under another heading aren't read, so advice may take them away.
fn none_owned_lines(revision: Revision) -> List<Text> {
  takes_fish = revision.changes.any(change => change.to < change.from)
  if not takes_fish or revision.proposal.any(request => request.owned > 0) { return [] }
  ["No fish were read as owned. List any that are in the tank under the heading \"owned\"."]
}

// ## Water
fn water_lines(water: Water) -> List<Text> {
  ["Keep the water at:"]
    + Condition.all.map(condition => "  {label(condition)}: {range_text(water, condition)}")
    + aim_lines(water)
}

fn range_text(water: Water, condition: Condition) -> Text {
  if is_any(water, condition) { return "any" }
  range = water.range(condition)
  if range.min == range.max { return "exactly {number(range.min.units)}{unit(condition)}" }
  "{number(range.min.units)} to {number(range.max.units)}{unit(condition)}"
}

// There's no line if nothing is limited.
fn aim_lines(water: Water) -> List<Text> {
  limited = Condition.all.filter(condition => not is_any(water, condition))
  if limited.is_empty() { return [] }
  ["Aim for {limited.map(condition => aim_text(water, condition)).join(", ")}."]
}

fn aim_text(water: Water, condition: Condition) -> Text {
  figure = number(water.aim(condition).units)
  if condition == :ph { "{label(condition)} {figure}" } else { "{figure}{unit(condition)}" }
}

fn is_any(water: Water, condition: Condition) -> Bool {
  water.range(condition) == Water {}.range(condition)
}

table label(condition: Condition) -> Str {
  :temperature => "temperature"
  :ph          => "pH"
  :hardness    => "hardness"
}

table unit(condition: Condition) -> Str {
  :temperature => " °C"
  :ph          => ""
  :hardness    => " dGH"
}

// ## Fish and numbers
fn fish_text(name: Str, count: Int, owned: Int = 0) -> Text {
  if owned > 0 { "{name} ({count} fish, {owned} owned)" } else { "{name} ({count} fish)" }
}

fn area(hundredths: i128) -> Text { "{number(hundredths)} cm²" }

// This takes an i128, since the floor that a shoal defends can be more than a Decimal holds.
fn number(hundredths: i128) -> Text {
  size = max(hundredths, -hundredths)
  sign = if hundredths < 0 { "-" } else { "" }
  "{sign}{size / 100}.{Int(size % 100).zero_pad(2)}".without_trailing_zeros()
}
