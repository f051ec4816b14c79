import random
import ./helpers/contenders { contender, tight_crowd, worst_lack }
import ./outlook

test "an hour is given up by way of a long chain of swaps, but only once" {
  var sharing = Sharing(List.filled_by(50, i => contender("link", 1, [Hour(i), Hour(i + 1)])))
  expect sharing.give_up(0)
  for hour in 1..=50 { expect not sharing.give_up(hour) }
  expect sharing.give_up(51)
}

// These are too many projects for a search of every group, so this goes by the warning's figure.
test "an hour is given up just when the shortfall would be the same without it" (seed: u32) {
  var rng = random.new(seed)
  var contenders = List.filled_by(20, _ => {
    (start, need) = (rng.below(60), 1 + rng.below(4))
    contender("any", need, List.filled_by(2 + rng.below(20), _ => Hour(start + rng.below(20))))
  })

  var sharing = Sharing(contenders), order = List.filled_by(80, i => Hour(i))
  rng.shuffle(edit order)
  missing = outlook.shortfall(contenders)?.missing
  for hour in order {
    var without = copy contenders
    for edit it in without { it.usable.swap_remove(hour) }
    is_spare = outlook.shortfall(without)?.missing == missing
    expect sharing.give_up(hour) == is_spare
    if is_spare { contenders = without }
  }
}

test "the room for another project is the most that it could need and add no shortfall" {
  crowd = tight_crowd(each(0..500))
  (newcomer, others) = (crowd[0], crowd[1..])
  room = room_among(others, newcomer.usable)
  expect worst_lack([Contender { ..newcomer, still_needed: room }] + others) == worst_lack(others)
  expect worst_lack([Contender { ..newcomer, still_needed: room + 1 }] + others)
    > worst_lack(others)
}
