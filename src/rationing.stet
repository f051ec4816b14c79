// Shares out the free hours an hour at a time, so that every project can finish.
import ../share/hours { Hour }
import ./sharing { Sharing }

// An approved project. `held` counts the hours that it has reserved or observed.
pub data Claimant { total: Int, held: Int, usable: Set<Hour>, is_served_first: Bool = false }

// A claimant that's waiting for its next hour.
data Turn { position: Int, given: Int, total: Int, is_served_first: Bool }

// Returns each claimant's new total, which may be 0. A tie goes to the earlier one in the list.
pub fn totals(claimants: [Claimant]) -> List<Int> {
  var shared = Sharing([]), turns = Heap<Turn>()
  for position, claimant in claimants {
    shared.admit(claimant.usable)
    Claimant { total, held, is_served_first, .. } = claimant
    turns.push(Turn { position, given: held, total, is_served_first }, comes_before)
  }

  var given = claimants.map(claimant => claimant.held)
  while turns.pop(comes_before) is some(turn) {
    // The totals only grow, so one that can't have another hour now never can.
    if turn.given >= turn.total or not shared.lend_another(turn.position) { continue }
    given[turn.position] += 1
    turns.push(Turn { ..turn, given: turn.given + 1 }, comes_before)
  }

  given
}

// The shares are cross-multiplied, so that they're compared exactly.
fn comes_before(one: Turn, other: Turn) -> Bool {
  (not one.is_served_first, one.given * other.total, one.position)
    < (not other.is_served_first, other.given * one.total, other.position)
}
