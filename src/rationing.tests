import random
import ./demand { Contender }
import ./helpers/contenders { contender, worst_lack }
import ./outlook

fn claimant(total: Int, held: Int, usable: [Hour]) -> Claimant {
  Claimant { total, held, usable: Set.of(usable) }
}

// The claimants, as they'd compete with these totals.
fn competing(claimants: [Claimant], given: [Int]) -> List<Contender> {
  List.filled_by(claimants.size, at => {
    contender("any", given[at] - claimants[at].held, claimants[at].usable.keys())
  })
}

test "there's nothing to share among nobody, or without hours" {
  expect totals([]).is_empty()
  expect totals([claimant(3, 0, []), claimant(3, 2, []), claimant(3, 3, [1])]) == [0, 2, 3]
}

test "shares that differ by less than a millionth aren't a tie" {
  expect totals([claimant(4_380, 4_379, [1]), claimant(4_379, 4_378, [1])]) == [4_379, 4_379]
}

test "a tie goes to the earlier project, whatever its size" {
  expect totals([claimant(2, 1, [1]), claimant(6, 3, [1])]) == [2, 3]
  expect totals([claimant(6, 3, [1]), claimant(2, 1, [1])]) == [4, 1]
}

// ## A plain model

// Follows the three steps in NOTES.md, and asks every project afresh at every turn. Totals here
// are at most 6, so a share is a whole number of sixtieths.
fn plain_totals(claimants: [Claimant]) -> List<Int> {
  var given = claimants.map(it => it.held)
  loop {
    var able = List<Int>()
    for at, it in claimants {
      var trial = copy given
      trial[at] += 1
      if given[at] < it.total and worst_lack(competing(claimants, trial)) == 0 { able.push(at) }
    }

    if able.any(at => claimants[at].is_served_first) {
      able.retain(at => claimants[at].is_served_first)
    }

    next = able.min_by(at => (60 * given[at] / claimants[at].total, at)) else return given
    given[next] += 1
  }
}

// Each window is some hours within a stretch of the season, so it overlaps its neighbors'.
fn season(seed: Int, projects: Int, max_total: Int) -> List<Claimant> {
  var rng = random.new(u64(seed))
  List.filled_by(projects, _ => {
    (total, start) = (1 + rng.below(max_total), rng.below(projects * max_total / 4))
    window = List.filled_by(rng.below(2 * max_total), _ => Hour(start + rng.below(max_total)))
    held = if rng.below(3) == 0 { rng.below(total + 1) } else { 0 }
    Claimant { ..claimant(total, held, window), is_served_first: rng.below(4) == 0 }
  })
}

test "the totals are those that the three steps give" {
  claimants = season(each(0..1_000), 5, 6)
  expect totals(claimants) == plain_totals(claimants)
}

// These are too many projects for the model, so this goes by the warning's figure.
test "the totals leave no shortfall, cut just what it was, and cover the hours that are held" {
  claimants = season(each(0..200), 30, 20)
  (before, after) = (claimants.map(it => it.total), totals(claimants))
  expect outlook.shortfall(competing(claimants, after)) is none
  expect before.sum() - after.sum()
    == (outlook.shortfall(competing(claimants, before))?.missing else 0)
  for at, it in claimants { expect it.held <= after[at] <= it.total }
}
