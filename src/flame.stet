// Tells a flame from damp by the current through the flame rod.
//
// The rod is driven with alternating current. A flame conducts almost only one way, while damp or
// soot across the rod's insulator conducts both ways alike.

// In tenths of a microamp.
pub type Current = u8

// The current in each half of the cycle.
pub data Rod { forward: Current = 0, reverse: Current = 0 }

pub type Signal =
  | flame
  | faint    // One-way current that's too small to trust.
  | leakage  // Two-way current, which could hide a flame.
  | dark

const min_flame: Current = 10
const min_faint: Current = 3
const min_leakage: Current = 20

// The part of the current that flows only forward.
pub fn Rod.one_way(self) -> Current {
  if @forward > @reverse { @forward - @reverse } else { 0 }
}

pub fn Rod.signal(self) -> Signal {
  // A flame is at least 1 µA more forward than back, and at least twice as much.
  claim (result == :flame) == (@forward - @reverse >= 10 and @forward >= 2 * @reverse)

  // Damp is never taken for a flame, however wet the rod is, even if it conducts half as well again
  // in one direction.
  claim if 2 * @forward <= 3 * @reverse { result != :flame }

  one_way = @one_way()
  if one_way >= min_flame and one_way >= @reverse { return :flame }
  if @reverse >= min_leakage { return :leakage }
  if one_way >= min_faint { :faint } else { :dark }
}
