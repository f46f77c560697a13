fn Button.press(edit self, ticks: Int) -> Bool {
  for _ in 0..ticks { expect not @sample(true) }
  @sample(false)
}

test "a press counts when it's released after three to ten seconds" {
  for ticks in 0..300 {
    var button = Button.up
    expect button.press(ticks) == (30 <= ticks <= 100)
  }
}

test "a button that was already down doesn't count until it's pressed again" {
  var button = Button.unproven
  expect not button.press(50)
  expect button.press(50)
}

test "short presses don't add up" {
  var button = Button.up
  for _ in 0..10 { expect not button.press(29) }
}
