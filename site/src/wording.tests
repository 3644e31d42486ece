expect [1, 2, 3, 4, 11, 12, 13, 21, 112].map(place_text).join(" ")
  == "1st 2nd 3rd 4th 11th 12th 13th 21st 112th"

test "rounding never hides a fault, or makes a share look like none or all"
    with Intl = messages.English {} {
  expect [0.0, 0.00001, 0.0001, 1.0].map(rate_text) == ["0.00%", "<0.01%", "0.01%", "100.00%"]
  expect [0.0, 0.004, 0.5, 0.996, 1.0].map(share_text) == ["0%", "<1%", "50%", ">99%", "100%"]
}

test "rounding never makes a coverage that's under half look like half"
    with Intl = messages.English {} {
  expect [0.494, 0.496, 0.5, 0.504].map(coverage_text) == ["49%", "just under 50%", "50%", "50%"]
}
