import ./helpers/contenders { contender, worst_lack }

test "three projects can each have an hour to spare, and still not all fit" {
  crowd = ["a", "b", "c"].map(id => contender(id, 1, [1, 2]))
  expect shortfall(crowd[..2]) is none
  expect shortfall(crowd + [contender("easy", 1, [2, 3])])
    == Shortfall { targets: ["a", "b", "c"], missing: 1 }
}

test "a standoff is just the hours that two projects with nothing to spare have in common" {
  found = standoffs([
    contender("a", 3, [1, 2, 3]),
    contender("b", 4, [2, 3, 4]),
    contender("c", 1, [1, 2]),
  ])
  expect found == [Standoff { targets: ["a", "b"], hours: [2, 3] }]
}

type Small = Int where 1 <= it <= 6

test "the shortfall is that of the worst group" (wants: [(Small, List<Small>); 4]) {
  contenders = wants.map(((need, usable)) => contender("any", need, usable.map(hour => Hour(hour))))
  expect (shortfall(contenders)?.missing else 0) == worst_lack(contenders)
}
