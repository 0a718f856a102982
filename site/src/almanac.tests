test "the bands of two generations meet, and together fill the chart on the busiest day" {
  history = [
    Census { day: 0, tallies: [Tally { generation: 1, wintering: 10, young: 99 }] },
    Census {
      day: 4,
      tallies: [Tally { generation: 1, breeding: 10 }, Tally { generation: 2, traveling: 20 }],
    },
  ]
  expect band(history, 1, 30) == "90,10.00 91,0.00 91,10.00 90,20.00"
  expect band(history, 2, 30) == "90,20.00 91,10.00 91,30.00 90,20.00"
}

test "a generation's line leaves out what nobody is doing" {
  expect doings(Tally { generation: 3, young: 4, wintering: 12 }) == "4 young, 12 wintering"
}
