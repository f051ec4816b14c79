import ./hours { march }

expect hour(march(1, 19)) == "Mon 1 Mar 2027, 19:00"
expect hour(march(7, 2)) == "Sun 7 Mar 2027, 02:00"

expect several([march(1, 0), march(1, 23), march(1, 2)])
  == "Mon 1 Mar 2027, 23:00–01:00; Mon 1 Mar 2027, 02:00–03:00"

// A day lies between one night's last hour and the next night's first.
expect several([march(1, 6), march(2, 19)])
  == "Mon 1 Mar 2027, 06:00–07:00; Tue 2 Mar 2027, 19:00–20:00"

expect list(["Crab"]) == "Crab"
expect list(["Crab", "Vela", "LMC"]) == "Crab, Vela and LMC"

expect several([9, 2, 4, 3].map(day_of_month => march(day_of_month, 22)))
  == ["Tue 2", "Wed 3", "Thu 4", "Tue 9"].map(it => "{it} Mar 2027, 22:00–23:00").join("; ")

type Ahead = Int where 0 <= it <= 730 * 12

test "every label for an hour has its night's whole date" (ahead: Ahead) {
  (first, last) = (march(1, 19), Hour(march(2, 19) + ahead))
  date = hours.night_of(last)
  whole = "{date.day} {time.month_names[date.month - 1].first_bytes(3)} {date.year}"
  many = several([first, first + 2, first + 4, last])
  for label in [hour(last), run([last]), several([first, last]), many] {
    expect label.contains(whole)
  }
}
