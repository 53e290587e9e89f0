import random
import ./samples { defending, draw_tank, draw_wishes, proposal_of, table_of, wish }
import ./species { Area }
import ./stocking { check }

fn nearest_on(floor: Area, wishes: [Wish]) -> List<Int>? { nearest_counts(Tank { floor }, wishes) }

test "keeping a species comes before changing few fish" {
  expect nearest_on(100, [wish(defending("A", 1), 100), wish(defending("B", 99), 1)]) == [1, 1]
}

test "changing few fish comes before saving floor" {
  expect nearest_on(100, [
    wish(defending("A", 60), 1),
    wish(defending("B", 100), 1),
    wish(defending("C", 50), 2),
  ]) == [0, 0, 2]
}

test "saving floor comes before the table's order" {
  expect nearest_on(100, [wish(defending("A", 70), 1), wish(defending("B", 60), 1)]) == [0, 1]
}

test "a tie goes to the first species in the table" {
  expect nearest_on(100, [wish(defending("A", 60), 1), wish(defending("B", 60), 1)]) == [1, 0]
  expect nearest_on(100, [wish(defending("A", 10), 7), wish(defending("B", 10), 7)]) == [7, 3]
}

test "owned fish stay, even if a nearer plan would lose them" {
  expect nearest_on(100, [wish(defending("A", 10), 7), wish(defending("B", 10), 7, owned: 5)])
    == [5, 5]
  expect nearest_on(100, [
    wish(defending("A", 50), 1),
    wish(defending("B", 50), 1),
    wish(defending("C", 60), 1, owned: 1),
  ]) == [0, 0, 1]
  expect nearest_on(100, [wish(defending("A", 60), 2, owned: 2)]) is none
}

test "the largest counts and territories don't overflow" {
  (most, vast) = (Int.max_value(), Area.units(Int.max_value()))
  wishes = [
    wish(defending("A", vast), most),
    wish(defending("B", 0.01), most),
    wish(defending("C", 0), most),
    wish(defending("D", vast), most),
  ]
  expect nearest_on(vast, wishes) == [0, most, most, 0]
  expect nearest_on(vast, [wish(defending("A", vast), most, owned: most)]) is none
}

// ## A slow model, written from README.md's order of plans
// It gives `check` every plan that keeps the owned fish, up to more fish than any wish or shoal
// has.
fn nearest_by_trial(tank: Tank, wishes: [Wish]) -> List<Int>? {
  known = table_of(wishes)
  var plans: List<List<Int>> = [[]]
  for wish in wishes {
    counts = List.filled_by(6, count => count).filter(count => count >= wish.owned)
    plans = plans.flat_map(plan => counts.map(count => plan + [count]))
  }

  rows = List.filled_by(wishes.size, row => row)
  passing = plans.filter(plan => {
    kept = rows.filter(row => plan[row] > 0)
    lines = proposal_of(kept.map(row => wish(wishes[row].species, plan[row])))
    check(tank, known, lines) is :accepted(_)
  })

  passing.min_by(
    plan => (
      plan.count(count => count == 0),
      rows.sum(row => (plan[row] - wishes[row].asked).abs()),
      rows.sum(row => plan[row] * wishes[row].species.territory.units),
      plan.map(count => -count),
    )
  )
}

test "the nearest plan agrees with the model" (seed: u64) {
  var rng = random.new(seed)
  (tank, wishes) = (draw_tank(edit rng), draw_wishes(edit rng))
  expect nearest_counts(tank, wishes) == nearest_by_trial(tank, wishes)
}
