fn signal_of(forward: Current, reverse: Current) -> Signal { Rod { forward, reverse }.signal() }

test "a flame needs a microamp of one-way current" {
  expect signal_of(50, 2) == :flame
  expect signal_of(10, 0) == :flame
  expect signal_of(9, 0) == :faint
  expect signal_of(3, 0) == :faint
  expect signal_of(2, 0) == :dark
}

test "equal current both ways is leakage from 2 µA, and never a flame" {
  for current in 0..=255 {
    expect signal_of(u8(current), u8(current)) == if current >= 20 { :leakage } else { :dark }
  }
}

test "a flame shows through damp until the damp carries as much as it does" {
  expect signal_of(100, 50) == :flame
  expect signal_of(101, 51) == :leakage
}

test "current that flows only backward isn't a flame" { expect signal_of(0, 50) == :leakage }
