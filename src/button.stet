// Recognizes a deliberate press of the reset button: up, down for three to ten seconds, and up
// again. A knock is too short, and a button that's jammed or taped down is too long.

pub const min_press_ticks = 30
const max_press_ticks = 100

type Held = Int where 1 <= it <= max_press_ticks

// An unproven button has to be seen up before a press can begin.
pub type Button = unproven | up | down(held: Held)

// Takes one tick's reading, and returns whether it ends a deliberate press.
pub fn Button.sample(edit self, is_down: Bool) -> Bool {
  was_held = self is :down(held) and held >= min_press_ticks
  self = match self {
    _ if not is_down => :up
    :up => :down(1)
    :down(held) if held < max_press_ticks => :down(held + 1)
    :down(_) | :unproven => :unproven
  }

  was_held and not is_down
}
