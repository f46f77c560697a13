# boiler

When a tenant reports no heat, a repairs desk would like to send the right part on the first visit. This command lights and supervises a simulated boiler, remembers how its last eight starts went, and turns them into a note that says which parts to check. The boiler, its timings and its faults are invented. Don't use this on a real one.

## Trying it
Each boiler has a folder, which holds its memory. A script says when there's a demand for heat, and what breaks. In this one, the igniter wears out over three days, until the boiler gives up and locks out.

    stet build                                           # writes tmp/main
    tmp/main run tmp/flat-12 examples/worn-igniter.txt   # logs each stage, and ends locked out
    tmp/main desk tmp/flat-12                            # tmp/flat-12: no heat, check igniter
    tmp/main notes tmp/flat-12                           # prints the note below

```
LOCKED OUT: the burner didn't light.
There's no heat until it's reset.

Check first, in this order:
1. igniter
   - the burner didn't light
   - lighting took 2.4 s, where at most 1.0 s is sound
2. flue (look for a blockage or a draught)
   - the burner didn't light
3. outlet gas valve
   - the burner didn't light

Starts, newest first (! marks a poor reading):
     fan      air      gas    light    flame  leakage  result
   1.8 s    0.6 s    0.4 s        -        -   0.0 µA  the burner didn't light (lockout)
   1.8 s    0.6 s    0.4 s        -        -   0.0 µA  the burner didn't light
   1.8 s    0.6 s    0.4 s        -        -   0.0 µA  the burner didn't light
   1.8 s    0.6 s    0.4 s    2.4 s!  4.8 µA   0.0 µA  heated
   1.8 s    0.6 s    0.5 s    0.4 s   4.8 µA   0.0 µA  heated
```

A boiler remembers every run, so remove its folder before you try an example again.

## How the boiler works
Gas passes an inlet valve and then an outlet valve on its way to the burner. A fan blows air through the burner and out of the flue. The controller reads its sensors once in every **tick**, which is a tenth of a second. A **start** has these stages:
1. It checks that the sensors are at rest. Then it starts the fan, and waits for the fan's sensor and the air switch to show that air is moving.
2. It tests the valves one at a time. It **vents**, or empties, the space between them, which has to stay empty. Then it fills that space, which has to stay full. A pressure switch (the gas switch) and a gauge watch it.
3. It **purges**: the fan runs with both valves shut, to blow out any unburnt gas.
4. The igniter sparks, and both valves open for the **trial**, in which the burner has three seconds to light.
5. The flame is **proven** once it has lasted three seconds without the spark, and the boiler is then heating. It's restarted after a day, so that the sensors are checked again.

The **flame rod** senses a flame by the current that it passes one way. Damp passes current both ways, which is called **leakage**. A photocell watches for a flame that the rod misses during the trial. The rod's circuit checks itself on every tick, and so does the air switch once the fan is on.

A start or a burn that fails uses up an **attempt**, and the boiler tries again. The attempts come back after a minute of proven flame, when the demand ends a proven burn, or at a reset. When none is left there's a **lockout**: the boiler won't light again, even after a power cut, until somebody resets it.

Some failures lock out at once. They are a stuck flame circuit, a damaged memory, a valve that may be passing gas, and a **false flame**, which is one that's sensed with the gas off. The last two may be a gas leak, so they make the boiler **urgent**. It stays urgent until it has heated again, even if it's reset.

## From the first call to the repair
A tenant reports no heat. The flue is blocked, which looks just like a faulty air switch.

    tmp/main run tmp/flat-3 examples/blocked-flue.txt    # ends locked out
    tmp/main desk tmp/flat-3                             # tmp/flat-3: no heat, check air_switch

A fitter replaces the switch, and tries a start. It fails again.

    tmp/main record tmp/flat-3 air_switch mended         # Recorded.
    tmp/main desk tmp/flat-3                             # tmp/flat-3: no heat, try a start
    tmp/main reset tmp/flat-3
    tmp/main run tmp/flat-3 examples/blocked-flue.txt    # ends locked out
    tmp/main desk tmp/flat-3                             # tmp/flat-3: no heat, check flue
    tmp/main notes tmp/flat-3

```
…
Check first, in this order:
1. flue (look for a blockage or a draught)
   - the fan ran, but the air switch didn't close
2. air pressure switch
   - the fan ran, but the air switch didn't close
   - already tried

Visits, newest first:
- air_switch: mended, but still failing
…
```

The flue is cleared, and the boiler heats. The new switch is still worth a look, since a start failed after it was fitted, until that failure fades or the switch is found sound.

    tmp/main record tmp/flat-3 flue mended
    tmp/main reset tmp/flat-3
    tmp/main run tmp/flat-3 examples/call-for-heat.txt   # heats
    tmp/main desk tmp/flat-3                             # tmp/flat-3: watch, check air_switch
    tmp/main record tmp/flat-3 air_switch sound
    tmp/main desk tmp/flat-3                             # tmp/flat-3: ok

The job is done, so the desk signs it off with a clean sheet.

    tmp/main clear tmp/flat-3                            # Cleared.
    tmp/main notes tmp/flat-3

```
Ready to heat.

No starts are on record.
```

## The commands
### run
`run FOLDER SCRIPT` plays a script, and logs what happens. A run begins with the power coming on, no demand and no faults, and ends with a power cut. A simulated year takes about six seconds.

| Option | Range | Default |
|-|-|-|
| `--purge`, in ticks | 100 to 6000 | 150 |
| `--flame-loss`, the ticks without flame that shut the valves | 1 to 10 | 8 |
| `--attempts`, the failures in a row that lock out | 1 to 5 | 3 |

A script has one step on each line, and `#` begins a comment. Name it as `-` to read standard input. The command `faults` lists the faults that a script can give.

| Step | What it does |
|-|-|
| `wait 7`, `wait 30s`, `wait 5m`, `wait 2h`, `wait 1d` | Lets ticks pass. No other step takes time. |
| `demand on`, `demand off` | Calls for heat, or stops. |
| `fault draught`, `fault igniter_worn 50%`, `fix draught` | Breaks or mends something. With no degree, a fault is total. |
| `power off`, `power on` | Cuts or restores the power. |
| `button down`, `button up` | The reset button. Hold it for 3 to 10 seconds during a lockout, and let go. One that's down as the power comes on is taken to be jammed, so `wait 1` first. |

### notes and reset
`notes FOLDER` prints the boiler's note, and changes nothing. `Check first` lists the parts that can explain the latest start's failure, and `Worth a look` lists those that older failures or poor readings point to. A burner that doesn't light is blamed on the gas if the gas switch was open on any tick of its trial.

`reset FOLDER` presses the reset button, which ends a lockout.

### record
`record FOLDER PART RESULT` records a fitter's visit. Each part has at most one record, which is kept until the eighth good start after it.
- PART is `fan`, `air_switch`, `flue`, `gas_supply`, `gas_switch`, `inlet_valve`, `outlet_valve`, `igniter`, `flame_rod`, `rod_seal`, `control_board` or `wiring`.
- RESULT is `mended` or `sound`, or `forget` to remove the record.
- The note lists each record as `sound`, `mended, no start since`, `mended, but still failing` or `mended, and has heated`. The first and the third count as tried.
- When a start, good or failed, is recorded with a poor reading, that ends any `sound` record of the part that the reading points to. A `mended` record stays.

### clear
`clear FOLDER` forgets the boiler's starts and its records of visits, so that its note reads as a new boiler's and the desk lists it as `ok`.
- A boiler that's locked out has to be reset first, even if that's for a damaged memory. Until then `clear` changes nothing, and exits with 1.
- Failed attempts still count toward a lockout, and the note still says how many there are.
- A boiler that was reset after a possible gas leak has to heat first. Until then `clear` changes nothing, prints `It's urgent, so nothing was cleared.` and exits with 1.

### desk
`desk FOLDER...` changes nothing, and prints each folder with the first state that fits. Lines come in this order, and ties as given.

| State | When |
|-|-|
| `URGENT` | Its note is urgent. |
| `unreadable` | `notes` would refuse it. The reason goes to standard error. |
| `no heat` | It's locked out. |
| `failing` | Its latest start failed. |
| `watch` | A part is worth a look. The line ends with `check` and the first such part. |
| `ok` | None of those. |

An `URGENT`, `no heat` or `failing` line ends with `try a start` if a part to check first was mended with no start since. Otherwise it ends with `check` and the first of those parts, or `recheck` if even that one is tried. The exit code is 2 if no folder is given or any is unreadable, or else 1 if any is locked out, or else 0.

An urgent boiler remembers the cause of its latest urgent lockout. While its latest start failed for a cause that isn't urgent, the note's second line and the end of the desk's line list every part that can explain the leak. They're ranked as for that failure alone, whatever is recorded.

    Possible leak: pressure rose between the shut valves (inlet_valve, gas_switch).
    tmp/flat-3: URGENT, check fan (possible leak: inlet_valve, gas_switch)

### The boiler's folder
The file `memory` holds the boiler's failed attempts, its lockout, its starts, whether it's urgent and why, and the records of visits. A folder or a script may be a link to anywhere, and a command writes only in the boiler's folder. Its `memory` has to be an ordinary file. If that's a link, broken or not, or anything else, every command refuses the folder as unreadable, and changes nothing.

Commands on the same boiler take turns, but `mv`, `cp` or a restored backup doesn't wait for them. So each save first checks that the folder is still the one that the command opened, and that `memory` holds just what the command last read or saved. If not, it stores nothing, gives the reason and exits with 3. So does a command that would change the boiler, if its folder is replaced while it waits for its turn. `notes` and `desk` read the new folder.

### Exit codes
Except as given for `clear` and `desk`, the exit code is 0, or 1 if the boiler is left locked out. It's 2 for a wrong option or script, or a file that can't be read. It's 3 if the memory couldn't be stored, which shuts a running boiler down.

## Limits
### Leaks that it can't see
A leak that shows in no check is accepted, and the note isn't urgent. These figures are for a new boiler with a steady supply.
- With next to no supply, 97% low or more, nothing shows a leaking inlet, or two leaks. If the space between the valves began fuller than the supply, that can happen sooner, but never at 75% low or less.
- A start that fails early, as with a blocked flue, tests neither valve.
- An outlet that leaks alone isn't tested unless the gas switch shows that the space has filled. It doesn't from 42% low, or if the inlet is stuck shut or the switch is stuck open.
- An outlet that's stuck shut can't vent the space, and hides a leaking inlet from 49% low. At just 49%, it goes on to spark. If the outlet leaks too, that's from 42% low, or 18% if the inlet is also stuck shut.

A leak that begins after its valve's test, or that a change in the supply masks during it, may be left for the next start. Until then the boiler can heat, which ends an urgent note. A leak that begins after the last start isn't seen until the next one, however long that takes.

### The diagnosis
- A rod that's late to see the flame puts the igniter on watch, since the time to light is taken from the rod.
- A dip in the gas pressure during the trial can hide a bad igniter for that start.
- A flame that has only just gone out when the power or the demand stops isn't a failure.

### Folders
- A folder that's spelled `flat/.` is refused.
- Any folder with no memory is a new boiler, so it's `ok`, even one that holds all of the flats. Deleting `memory` therefore ends a lockout.
- Damage to `memory` is a lockout, but it loses the urgency.
- One stalled `run`, such as one whose log is waiting in a pager, holds up the whole of `desk`.
- `reset` and `record` can exit with 3 after making their change, if the disk fails at the very end of the save. `clear` then saves the old memory again, and leaves the boiler cleared only if that fails too.

### Changes by other programs
There are three times when a command doesn't notice that something else has changed its folder:
- **The change comes in the instant between a save's check and the rename that ends it.** A `memory` that's put there then is overwritten, even if it's a lockout. So is what's written later by a program that already had the old file open, and hadn't changed it yet. A folder that's replaced in that instant is safe, since the save goes to the old one. In trials, a `cp` at a random moment was lost 3 times in 850 during a year of demand, and 4 times in 150 during a run that did little but save.
- The change comes after the command's last save, or the command has nothing new to save. It overwrites nothing, but what it prints and its exit code are about the boiler that it read.
- The change is undone before the next save.

To be safe at any moment, take the folder's lock, as in `flock flat cp backup/memory flat/`.

### Scripts and output
- A script can't have a byte-order mark, and CR alone doesn't end its lines.
- A last `button up` needs a `wait` after it, since the button is only read on a tick.
- Output that can't be written gives exit code 101, or 2 from `desk`. But a locked-out boiler's note or log is lost with no message, and the code is still 1.

## What's proved
A proof covers every case, while a test covers only those that it tries. The three rules of the brief, SPEC.md, stand as follows.
1. **Ignition never begins without a full purge with proven airflow.** This is proved, for any sensor readings, and for the simulated boiler's real air with any faults.
2. **Lost flame closes both valves within the set number of ticks.** This is proved too, for the flame that the rod senses and for the real one.
3. **Using up the attempts causes a lockout that survives power cuts and needs a deliberate reset.** This is proved of the controller, and so is that each change to its memory is stored. That the file really outlasts a kill or a power loss is only tested, and so is that a flame lost during a burn uses an attempt.

It's also proved that both valves are tested before the burner gets gas, that damp is never taken for a flame, and that a sound boiler lights. Whether the diagnosis names the right part is only tested, as are the wording, the scripts and the exit codes.

The lists below give the details. The rules about lockouts, attempts and urgency assume that nothing else touches the boiler's folder.

### For any sensor readings
These hold with power cuts between any two ticks, and any options in each run (src/safety.stet). They're about what the sensors say and what the controller switches, so a valve that's shut may still leak.
- The burner's gas is switched on only once both valves have passed their tests in that start. For the inlet's test, the space between them is vented for three seconds, and has to stay empty for four. For the outlet's, it's filled for three, and has to stay full for four.
- Neither the spark nor the burner's gas begins without a full, unbroken purge after those tests. Its airflow was shown by two sensors that were both off before the fan started.
- Both valves shut within the set ticks of the rod losing the flame, and within three seconds if it never shows one. They shut on the tick that the airflow is lost.
- A possible gas leak locks out on the tick that the pressure switch shows it. That's pressure that stays after venting, rises during the inlet's test, comes within 0.3 seconds of opening the inlet, or falls at any time between filling and the burner's gas. That this lockout names a leak as its cause, and so is urgent, is only tested.
- A flame with the gas off locks out on that tick, except in the two seconds after a shutdown or a power-up. A reset lifts that lockout for just one tick while the flame lasts.
- A flame is proven once it has lasted three seconds without the spark. After `--attempts` ignitions in a row with no proven flame, there's no other until a reset, even if a later run allows more. A power cut during the last one leaves a lockout. A run that lowers `--attempts` below the failures so far still gets one ignition.
- Short of a reset, attempts come back only a minute after a flame is proven, or when the demand ends a proven burn, even one whose flame has only just gone out. A power cut gives none back.
- A locked-out boiler has both valves shut and no spark. Only a deliberate press ends the lockout, and a power cut doesn't. Such a press always works if it begins during the lockout, unless a flame is still sensed.
- A lockout for a possible leak or a false flame makes the boiler urgent, and nothing else does. It stays urgent through resets, power cuts and failed starts, and stops being so just when a flame is proven. Until then it remembers the cause of its latest such lockout.
- Each of the controller's ticks finishes, without a panic.

### Of the simulated boiler itself
These hold with any faults at any times (src/airflow.stet, src/holds.stet and src/burner.stet). No fault breaks the two self-checks, the gauge or the photocell, and the proofs rest on that.
- The spark and the burner's gas follow a full purge with real airflow, and stop when it does. Real airflow is at least 60% of a sound boiler's air pressure.
- An air switch that's stuck closed stops the start on that tick, from the tick after `fan on` until the shutdown. One that works is never reported as stuck, then or at rest.
- If a valve's test reaches its last tick, the boiler locks out for any rise in the real pressure during the inlet's test, or any fall during the outlet's. Valves that don't leak never fail those comparisons.
- A test that gets that far finds an inlet that leaks from the start of venting to the end of its test, if the supply stays at one level, at most 75% low, and the outlet isn't stuck shut. It finds an outlet that leaks alone throughout its test, if that begins with at least 4% of full pressure.
- Both valves are switched off within the set ticks of the real flame going out, and within three seconds if it never lights.
- Damp is never taken for a flame. The gas only stays on as the spark stops if the burner is really alight, and a false flame is always a real one or a stuck circuit.
- A burner that lit is never reported as not lighting, and one that didn't is never reported as a faint flame.
- A burner is reported as not lighting only if the gas switch was closed on every tick of its trial. A trial is reported as having no pressure only if that switch was open on some tick.
- A flame circuit that's stuck on a tick when both valves are open leaves only the fan running, and locks out with that as the cause.
- A flame circuit that works never causes that failure or that lockout.

These hold with gas faults that stay as they are (src/leaks.stet).
- There's no spark and the burner gets no gas if a valve leaks or the gas switch is stuck, unless the inlet leaks while the supply is low. That's for a start in which none of those faults comes or goes once the fan is on.
- In such a start, the boiler never lights while the outlet leaks, even if the inlet leaks too and the supply is low. The supply has to stay at one level, and the inlet mustn't be stuck shut.
- Those two rules say only that it doesn't light. The start may fail for another cause, such as no pressure, with a note that isn't urgent. See "Leaks that it can't see".

These hold with no faults, and any options, demand and memory (src/heating.stet).
- A boiler that isn't locked out is alight after at most the purge and 30.4 seconds of demand. It stays alight while the demand lasts, until the restart after a day.
- Its only failure is an ignition that's cut short.

### Of the program that runs
The proofs above watch a controller from outside. These tie them to the command, in which a driver connects the controller to the board, which is its wires to the boiler.
- On each tick the driver reads the board once, and gives the controller just those readings. It drives nothing but the controller's outputs, or everything off, and stores nothing but its memory (src/driver.stet).
- Each change to the memory is handed to storage, and an attempt is stored before its spark. If storing fails, everything is switched off.
- Nothing but the driver steps the controller or works the board. The memory is stored only on the driver's tick, to record a visit or to clear the boiler (src/main.stet).
- As a script plays, the simulated boiler has the controller's outputs, or none without power. The controller has the run's options, and each of its ticks is the one that the proofs are about (src/bench.stet).
- A new memory counts as stored only once a durable save has returned, and what's saved reads back the same. A file with a wrong checksum is a lockout, and one that's there but can't be read is never taken for a new boiler (src/storage.stet).
- A save replaces the file only after it has read it again, and found it as the command expects, and has checked the folder (src/storage.stet). That the check tells one folder from another, and that nothing slow comes between it and the rename, are only tested.

### Of visits and the desk
- Recording a visit stores the same attempts, lockout, starts and urgency as were there, and succeeds just when it's stored (src/repairs.stet). Whatever the records hold, the controller drives and reports the same, and keeps the rest of its memory the same, through any tick or power cut (src/controller.stet).
- Whatever is recorded, the list for `Check first` has every part that the diagnosis's table gives for the latest start's failure, and no untried part comes after a tried one (src/advice.stet). Which parts count as tried, and printing the list, are only tested.
- Once a start is recorded, no part that one of its poor readings points to is on record as sound (src/memory.stet). Which readings are poor, and that other records stay, are only tested.
- While a boiler is urgent, every part that the diagnosis's table gives for the remembered cause is in the list for `Possible leak`, or else in `Check first` (src/advice.stet). Their order, printing them, and finding the cause in an earlier version's memory are only tested.
- The desk's list has one job for each flat that it's given, under that flat's name. A job is urgent just when its boiler is urgent and its folder can be read, and none is below one that isn't (src/desk.stet). Reading the folders and printing the jobs are only tested.

### Of clearing
- Clearing never changes the attempts, the lockout or the urgency, even if it fails. It refuses a boiler just when that's locked out or urgent, and then stores nothing (src/repairs.stet).
- Any other boiler is cleared, unless its memory can't be stored (src/repairs.stet). It then has no starts, no visits, no parts to check first and none worth a look (src/advice.stet). Printing the note and the desk's line is only tested.

### Of the smaller parts
- Every failure that the controller reports uses up an attempt or locks out, and a tick doesn't allocate (src/controller.stet).
- Current that's about equal both ways is never taken for a flame (src/flame.stet).
- No mix of faults makes the simulated boiler panic (src/plant.stet).
- A new start pushes only the oldest of the eight out of the memory (src/starts.stet).

## What's only tested
- **Faults.** Tests show just which supplies hide a leak, which failure any other fault is reported as, and that the simulated boiler acts as its faults' names say. They also show that leakage stops a start, and that a stuck circuit is recorded once and keeps the fan running.
- **Attempts.** Tests show that a flame lost during a burn counts as a failure, and that attempts do come back.
- **The note and the log.** Tests check the diagnosis and the wording. They show that the note says URGENT just when the boiler is urgent, and that the part which stopped a start is among those to check first.
- **Visits.** A model is compared with how records are replaced, age and end, and with what leaves `Worth a look`.
- **The desk.** Tests check its other states, their order and the ends of its lines, and that a folder's line doesn't depend on the other arguments.
- **Clearing.** The same model shows that later starts and visits count as a new boiler's do. Tests show that a `clear` that can't be stored puts the history back.
- **The command.** Tests check how a script is read, that each step does what it says, that the options are passed on, and the exit codes. The ranges of the options are checked at run time, as the command line is read.
- **The memory's file.** Tests show that it's read from where it was saved, that it outlasts kills, power losses and a failing disk, and that the checksum notices damage. They also show that an older version's file opens, that a link or a pipe in its place is refused, and that two commands at once take turns.

The tests of whole commands are in src/commands/, and the scripts in test/ run the built program. NOTES.md has the smaller rules.
