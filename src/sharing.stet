// Which hours some projects can do without, taken together. A Sharing lends each free hour to one
// project at most, and meets as much of their needs as any sharing could. It's mended as each hour
// is given up, since working out `outlook.shortfall` again for every one would take far too long.
import ../share/hours { Hour }
import ./demand { Contender }

pub type Sharing {
  places: Map<Hour, Int>,  // where each hour is in `uses`
  uses: List<Use>,
  borrowers: List<Borrower>,
}

type Use = open | lent(borrower: Int) | given_up

// No hour ever becomes open again, so what `passed` and `is_stuck` say stays true.
data Borrower {
  usable: List<u32>,       // its hours' places
  passed: Int = 0,         // This many of those, from the first, aren't open.
  is_stuck: Bool = false,  // No swaps could get it another hour.
}

pub fn Sharing.new(contenders: [Contender]) -> Sharing {
  var sharing = Sharing { places: Map(), uses: [], borrowers: [] }
  for contender in contenders { sharing.admit(contender.usable) }
  for borrower, contender in contenders {
    for _ in 0..contender.still_needed {
      if not sharing.lend_another(borrower) { break }
    }
  }

  sharing
}

// Adds a project that has been lent nothing yet. Projects are numbered in order, from 0.
pub fn Sharing.admit(edit self, hours: Set<Hour>) {
  var usable = List<u32>()
  for hour in hours {
    place = @places.get_or_insert(hour, @uses.size)
    if place == @uses.size { @uses.push(:open) }
    usable.push(u32(place))
  }

  @borrowers.push(Borrower { usable })
}

// Returns false, and keeps the hour, if the projects would lack more without it.
pub fn Sharing.give_up(edit self, hour: Hour) -> Bool {
  place = @places.get(hour) else return true
  if @uses[place] is :lent(borrower) and not @lend_another(borrower) { return false }
  @uses[place] = :given_up
  true
}

// The most of these hours that another project could have, and add nothing to what these lack.
pub fn room_among(contenders: [Contender], usable: Set<Hour>) -> Int {
  var sharing = Sharing(contenders), room = 0
  for hour in usable {
    if sharing.give_up(hour) { room += 1 }
  }

  room
}

// An hour that a project would hand to another, if it could get one in return.
data Swap { place: Int, receiver: Int }

// Looks for the shortest chain of swaps that ends at an open hour. Returns false if there's none,
// so that the project could only have another hour at someone's cost.
pub fn Sharing.lend_another(edit self, first: Int) -> Bool {
  if @borrowers[first].is_stuck { return false }
  if @lend_open_hour(first) { return true }

  var swaps: List<Swap?> = List.filled(@borrowers.size, none)
  var asked: List<Int> = [first], next = 0
  while next < asked.size {
    receiver = asked[next]
    next += 1
    for at in 0..@borrowers[receiver].usable.size {
      place = Int(@borrowers[receiver].usable[at])
      :lent(giver) = @uses[place] else continue
      if giver == first or swaps[giver] is not none or @borrowers[giver].is_stuck { continue }

      swaps[giver] = Swap { place, receiver }
      if @lend_open_hour(giver) {
        @hand_along(swaps, giver)
        return true
      }

      asked.push(giver)
    }
  }

  for borrower in asked { @borrowers[borrower].is_stuck = true }
  false
}

fn Sharing.lend_open_hour(edit self, borrower: Int) -> Bool {
  edit it = @borrowers[borrower]
  while it.passed < it.usable.size {
    place = it.usable[it.passed]
    it.passed += 1
    if @uses[place] is :open {
      @uses[place] = :lent(borrower)
      return true
    }
  }

  false
}

// Makes the chain of swaps that begins with this project's.
fn Sharing.hand_along(edit self, swaps: [Swap?], last_asked: Int) {
  var giver = last_asked
  while swaps[giver] is some(swap) {
    @uses[swap.place] = :lent(swap.receiver)
    giver = swap.receiver
  }
}
