test "a profile has a gap for each step with no depth" {
  steps =
    [5, 7, 5, 7].map(yards => Step { end: grid.berth, yards, least: none, is_all_counted: false })
  expect profile(steps, [60, 65, none, 0]) == "M0 60h5V65h7M17 0h7" and profile([], []) == ""
}
