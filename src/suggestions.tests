pub fn contender(id: Str, still_needed: Int, usable: [Hour]) -> Contender {
  Contender { id, target: id, number: 0, still_needed, usable: Set.of(usable) }
}

test "hours that nobody else wants come first, and then those of the most flexible rival" {
  rivals = [contender("tight", 2, [1, 2, 3]), contender("loose", 1, [4, 5, 20, 21])]
  expect pick([contender("crab", 1, [1, 4, 7, 6])] + rivals, "crab") == [6]
  expect pick([contender("crab", 3, [1, 4, 7, 6])] + rivals, "crab") == [4, 6, 7]
}

test "no more of a rival's hours are suggested than it can spare" {
  expect pick([contender("crab", 3, [1, 2, 3]), contender("vela", 2, [1, 2, 3])], "crab") == [1]
}

test "a rival's few spare hours aren't all suggested while another has plenty" {
  (few, plenty) = (List.filled_by(4, i => Hour(1 + i)), List.filled_by(100, i => Hour(10 + i)))
  rivals = [contender("vela", 1, few), contender("lmc", 30, plenty)]
  expect pick([contender("crab", 3, few + plenty)] + rivals, "crab") == [1, 10, 11]
}

type Few = Int where 1 <= it <= 4
type Early = Int where 0 <= it < 12

test "reserving all the suggestions takes the same hours as asking again after each one" (
  need: Few,
  wants: [(Few, Early, Early); 3],
) {
  var rivals = wants.map(((needed, start, extra)) => {
    contender("rival", needed, List.filled_by(needed + extra, i => Hour(2 * start + i)))
  })

  var open = Set.of(rivals.flat_map(rival => rival.usable.keys())), one_by_one = List<Hour>()
  all_at_once = pick([contender("crab", need, open.keys())] + rivals, "crab")

  for _ in 0..need {
    [hour] = pick([contender("crab", 1, open.keys())] + rivals, "crab") else break
    for edit rival in rivals { rival.usable.swap_remove(hour) }
    open.swap_remove(hour)
    one_by_one.push(hour)
  }

  expect all_at_once == one_by_one.sorted()
}
