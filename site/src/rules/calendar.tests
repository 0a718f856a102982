test "dates run through the months, and start again each year" {
  expect date_text(0) == "1 January" and year_of(0) == 1
  expect date_text(59) == "1 March"
  expect date_text(364) == "31 December" and year_of(364) == 1
  expect date_text(365) == "1 January" and year_of(365) == 2
}

test "a date reads back as it was given" {
  month = each(Month.all)
  expect date_text(day_of(month, month.days)) == "{month.days} {month.title}"
}
