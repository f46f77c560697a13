# boiler

Lights and supervises a simulated boiler, and turns its failed starts into a note for a repairs desk. The boiler, its timings and its faults are invented. Don't use this on a real one.

Each start checks that the sensors are at rest, sees the fan sensor and the air switch change, tests the two gas valves one at a time with the pressure switch between them, purges, and then lights. The flame rod is read on every tick, which is a tenth of a second, and its circuit checks itself as often. A photocell watches for a flame that the rod misses while the burner is being lit. The last eight starts are kept with their timings, which show a part that's wearing out.

## Running it
Build it with `stet build`, which writes tmp/main.

    tmp/main run tmp/flat-12 examples/worn-igniter.txt   # logs each stage, and ends locked out
    tmp/main notes tmp/flat-12                           # prints the note below
    tmp/main reset tmp/flat-12                           # ends the lockout
    tmp/main faults                                      # lists the faults for a script

```
LOCKED OUT: the burner didn't light.
There's no heat until it's reset.

Check first, in this order:
1. igniter
   - the burner didn't light
   - lighting took 2.4 s, where at most 1.0 s is sound
2. flame rod
   - the burner didn't light
…
Starts, newest first (! marks a poor reading):
     fan      air      gas    light    flame  leakage  result
   1.8 s    0.6 s    0.4 s        -        -   0.0 µA  the burner didn't light (lockout)
   1.8 s    0.6 s    0.4 s        -        -   0.0 µA  the burner didn't light
   1.8 s    0.6 s    0.4 s        -        -   0.0 µA  the burner didn't light
   1.8 s    0.6 s    0.4 s    2.4 s!  4.8 µA   0.0 µA  heated
   1.8 s    0.6 s    0.5 s    0.4 s   4.8 µA   0.0 µA  heated
```

The folder holds one boiler's memory: its failed attempts, its lockout and its starts. A run begins with the power coming on, no demand and no faults, and ends with a power cut. A simulated year takes about six seconds.

| Option of `run` | Range | Default |
|-|-|-|
| `--purge`, in ticks | 100 to 6000 | 150 |
| `--flame-loss`, the ticks without flame that shut the valves | 1 to 10 | 8 |
| `--attempts`, the failures in a row that lock out | 1 to 5 | 3 |

A script has one step on each line, and `#` begins a comment. Name it as `-` to read standard input.

| Step | What it does |
|-|-|
| `wait 7`, `wait 30s`, `wait 5m`, `wait 2h`, `wait 1d` | Lets ticks pass. No other step takes time. |
| `demand on`, `demand off` | Calls for heat, or stops. |
| `fault draught`, `fault igniter_worn 50%`, `fix draught` | Breaks or mends something. With no degree, a fault is total. |
| `power off`, `power on` | Cuts or restores the power. |
| `button down`, `button up` | The reset button. Hold it for 3 to 10 seconds during a lockout, and let go. |

The exit code is 0, or 1 if the boiler is left locked out. It's 2 for a wrong option or script, or a file that can't be read, and 3 if the memory couldn't be stored, which shuts the boiler down.

## What's proved
These hold for any sensor readings, under any one choice of the options, with power cuts between any two ticks (src/safety.stet):
- Neither the spark nor the burner's gas begins without a full, unbroken purge. Its airflow was shown by two sensors that were both off before the fan started.
- Gas reaches the burner only after the space between the shut valves has stayed empty for four seconds, and has held its pressure for four, in that start.
- Both valves shut within the set ticks of the rod losing the flame, and within three seconds if it never shows one. They shut on the tick that the airflow is lost.
- There are never more ignitions than the allowed attempts, unless a flame lasts three seconds without the spark or the button is deliberately pressed. Once the last one begins, a power cut leaves a lockout.
- A locked-out boiler has no gas and no spark. Only a deliberate press ends the lockout, and a power cut doesn't.
- Each of the controller's ticks finishes, without a panic.

These hold of the simulated burner itself, with any faults at any times (src/burner.stet). No fault breaks the self-check or the photocell.
- Both valves are switched off within the set ticks of the real flame going out, and within three seconds if it never lights.
- A flame circuit that's stuck on a tick when both valves are open leaves only the fan running, and locks out with that as the cause.
- A flame circuit that works never causes that failure or that lockout.

It's also proved that:
- Every failure that the controller reports uses up an attempt or locks out, and a tick doesn't allocate (src/controller.stet).
- The board gets the controller's outputs, each change to the memory is handed to storage, and an attempt is stored before its spark. If storing fails, everything is switched off (src/driver.stet).
- Current that's about equal both ways is never taken for a flame (src/flame.stet).
- The ring forgets only its oldest start (src/starts.stet).

## What's only tested
That a sound boiler does light, which failure any other fault is reported as, that a stuck circuit is recorded once and keeps the fan running, the diagnosis and its wording, the simulated boiler, and reading and playing a script. So is the memory's file: that it outlasts kills, power losses and a failing disk, that damage to it is noticed, that an older version's file opens, and that two commands at once take turns.

NOTES.md has the open questions and the smaller rules.
