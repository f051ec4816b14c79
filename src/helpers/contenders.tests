// Competing projects, for the tests that need no server.
import random
import ../../share/hours { Hour }
import ../demand { Contender }

pub fn contender(id: Str, still_needed: Int, usable: [Hour]) -> Contender {
  Contender { id, target: id, number: 0, still_needed, usable: Set.of(usable) }
}

// Drawn windows are seldom tight enough for one hour to matter. So each of five rivals gets enough
// hours of its own, and then a few at random, on a calendar that has only one to three more.
pub fn tight_crowd(seed: Int) -> List<Contender> {
  var rng = random.new(u64(seed)), rivals = List<Contender>(), open = 0
  for _ in 0..5 {
    need = 1 + rng.below(2)
    rivals.push(contender("rival", need, List.filled_by(need, i => Hour(open + i))))
    open += need
  }

  open += 1 + rng.below(3)
  for edit rival in rivals {
    for _ in 0..rng.below(4) { rival.usable.add(rng.below(open)) }
    if rng.below(20) == 0 { rival.still_needed += 1 }
  }

  window = List.filled_by(2 + rng.below(6), _ => Hour(rng.below(open)))
  [contender("crab", 1 + rng.below(3), window)] + rivals
}

// By Hall's theorem, the shortfall is the most by which any group's needs exceed the hours that it
// can use.
pub fn worst_lack(contenders: [Contender]) -> Int {
  var worst = 0
  for group in 0..(1 << contenders.size) {
    var needed = 0, usable = Set<Hour>()
    for position, member in contenders {
      if (group >> position) % 2 == 0 { continue }
      needed += member.still_needed
      usable.add_all(member.usable)
    }

    worst = max(worst, needed - usable.size)
  }

  worst
}
