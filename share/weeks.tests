import ./hours { date }

test "pages start from tonight's week, in both directions" {
  tonight = date("2027-03-03")
  expect page_with(date(each("2027-03-01", "2027-04-19")), tonight)
    == (date("2027-03-01"), date("2027-04-25"))
  expect page_with(date("2027-04-26"), tonight).0 == date("2027-04-26")
  expect page_with(date("2027-02-22"), tonight).1 == date("2027-02-28")
}
