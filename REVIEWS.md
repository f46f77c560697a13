# Reviews

## 2027-01-09, a second review, of 0bbbe49
This one looked where the review below didn't: faults that come and go, following the desk's advice, one argument affecting another, and lost output. It found three more bugs. None breaks the purge, the flame rule or a lockout. The code hasn't changed since that review, so its two bugs are still open.

### Bugs, worst first
**1. The desk's line for a linked folder depends on the other arguments, and can hide a gas leak.**

    printf 'fault inlet_leak\ndemand on\nwait 1m\n' | tmp/main run tmp/leak -
    mkdir tmp/block
    ln -s ../leak tmp/block/flat-1
    tmp/main desk tmp/block/flat-1 tmp/block    # tmp/block/flat-1: URGENT, check inlet_valve
    tmp/main desk tmp/block tmp/block/flat-1    # tmp/block/flat-1: unreadable

- Right answer: `URGENT, check inlet_valve` and exit code 1, in either order. README.md keeps `unreadable` for a folder that `notes` would refuse, and `notes tmp/block/flat-1` prints the urgent note.
- What it did: `unreadable`, with exit code 2, `access is denied`, and advice to edit package.stet. The second order is the one that `desk $(find tmp/block -xtype d)` gives, and `desk . *` inside the block does the same.
- It also errs the other way, with no warning. After `mkdir tmp/moved` and `ln -s ../gone/memory tmp/moved/memory`, `notes tmp/moved` refuses the folder. But `desk tmp tmp/moved` says `tmp/moved: ok`, and exits with 0.
- `run` refuses a linked script in the boiler's own folder. After `mkdir tmp/flat` and `ln -s ../../examples/call-for-heat.txt tmp/flat/script`, `run tmp/flat tmp/flat/script` exits with 2 and `access is denied`. `run tmp/other tmp/flat/script` plays it.

**2. A gas supply that comes back late in the trial sends out an igniter.**

    printf 'fault gas_low 45%%\ndemand on\nwait 44s\nfault gas_low\nwait 33\nfix gas_low\nwait 2s\n' | tmp/main run tmp/dip -
    tmp/main notes tmp/dip

- Right answer: the gas supply is under `Check first`. It was the only fault, and the note has to list every part that can explain the latest failure (rule 11 in NOTES.md). README.md also says that the part which stopped a start is among those to check first.
- What it did: `Check first` has the igniter, the flue and the outlet valve, which are all sound, and the desk says `failing, check igniter`. The supply is only worth a look.
- With `fault igniter_worn 10%` as the first line, the supply isn't in the note at all. That igniter lights in 0.8 s and is `ok` when it has gas.
- The window is narrow. In the script above, only `wait 33` and `wait 34` gave this, of 31 to 36.

**3. A locked-out boiler's note can be lost without a word.** This one is small.

    tmp/main notes tmp/leak > /dev/full    # as on a full disk

- Right answer: standard error says that the note wasn't written. It does for a boiler that isn't locked out, and for `desk`.
- What it did: it printed nothing and exited with 1, just as when the urgent note is written. A `run` that ends locked out loses its log in the same way.

### Gaps for the owner to decide
Each was seen. Commas separate a script's steps.
1. **Should a part stay tried once its readings turn poor?** Record the fan as `sound`, and run `fault fan_worn 50%, demand on, wait 1h, demand off, wait 1d, fault fan_worn 70%, demand on, wait 5m`. The desk says `no heat, check control_board`, though the fan has taken 3.6 s since that visit. The ticket asks for this, but it sends the wrong part.
2. **Should one busy boiler hold up the whole desk?** While a `run` waits for its log to be read, as under a pager, `desk` prints no line, even for another flat's gas leak. It says what it's waiting for on standard error. A `memory` that's a named pipe also held it until it was stopped.
3. **Should the time to light come from the photocell?** `demand on, wait 44s, fault rod_dirty, wait 3s, fix rod_dirty, wait 2m` gives `watch, check igniter` and `lighting took 2.1 s`. The igniter is sound, and it was the rod that was late. Passing damp does the same.
4. **Which exit code is for lost output?** With output to a full disk, `reset` ends the lockout and exits with 101, which README.md doesn't list. `record` and `clear` exit with 101 too, and `desk` with 2, as if a folder were unreadable.
5. **Should a script that does nothing say so?** One whose lines end with CR alone, and that begins with a comment, is all comment, and exits with 0. One that ends at `button up`, with no `wait` after it, resets nothing.

### What else was tried, and held
- 40,000 starts in which one fault came and went, at random times and degrees. Whenever the start failed, that part was among those to check first. Bug 2 took a second change of the supply, or a second fault.
- 20,000 boilers with up to three faults, where a fitter did just what `desk` said and recorded each result. All were `ok` or `watch` within six visits, and none was left rechecking a sound part.
- 1,500 random histories under varied options, each played as separate runs and as one run with power cuts. The notes and exit codes matched, but for one gas timing that differed by a tick.
- 400 runs of an urgent boiler, ended at random by SIGINT, SIGTERM, SIGHUP or SIGKILL. Each kept its urgency and its file's mode, and the next save removed any stray file.
- Every flipped bit and every cut of a memory, which all locked out, and 3,000 altered memories with a right checksum, none of which caused a panic.
- `desk` with link loops, overlong names, devices and a deleted working folder, and with 80,000 urgent folders, which took 1.3 s.
- Scripts from `/dev/stdin` and a shell's `<(…)`, closed standard streams, and a start after 5,000 days of standby.

## 2027-01-09, of 73eefc7
Two bugs were found, both in how a folder is reached. None was found in the start sequence, the diagnosis or `clear`.

### Bugs, worst first
**1. A run whose folder is replaced erases the new folder's gas-leak lockout, with no warning.**

    printf 'demand on\nwait 365d\n' | tmp/main run tmp/flat - > /dev/null &
    sleep 1
    rm -r tmp/flat
    printf 'fault inlet_leak\ndemand on\nwait 1m\n' | tmp/main run tmp/flat -   # LOCKED OUT
    tmp/main desk tmp/flat     # tmp/flat: URGENT, check inlet_valve
    wait
    tmp/main desk tmp/flat     # tmp/flat: ok

- Right answer: the last line still says `URGENT`, and exits with 1. Nobody reset that boiler, and only a reset ends a lockout (SPEC.md, and rules 4 and 9 in NOTES.md). The first run could stop with 3, as its memory's folder has gone.
- What it did: the first run exited with 0. The lockout, the urgency and the leak's start were gone, and the note said `Ready to heat.` That happened three times out of three.
- Moving the folder aside, and moving a locked-out boiler's folder to its name, loses that lockout too. So does copying a locked-out `memory` into the folder during the run.

**2. A folder that's spelled with `/.` at the end is refused.** This one is small, and loses nothing.

    printf 'fault inlet_leak\ndemand on\nwait 1m\n' | tmp/main run tmp/leak -
    tmp/main desk tmp/leak/.

- Right answer: `tmp/leak/.: URGENT, check inlet_valve`, with exit code 1. The folder is there and can be read, and `tmp/leak/./`, `tmp/leak//` and `.` all work.
- What it did: `tmp/leak/.: unreadable`, with exit code 2. The reason doesn't name the folder: `"(an invalid path, such as one with a name that's empty, . or .., or contains a slash)": the path or the operation is invalid`. `run`, `notes`, `reset`, `record` and `clear` refuse it in the same words.

### Gaps for the owner to decide
Each was seen, and could hurt a user. Most look deliberate. Commas separate a script's steps.
1. **Should `clear` refuse an urgent boiler?** This is NOTES.md's open question. After a leak, `reset` and `clear` print `Cleared.`, and the desk says just `URGENT`, where the ticket says `ok`. Nothing then says which valve leaked.
2. **Should an urgent line keep naming the valve?** After a leak and a reset, `fault fan_worn, demand on, wait 2m` gives `URGENT, check fan`. After eight such failed starts, the note names no valve at all.
3. **Should damage keep a boiler urgent?** Cut a leak's `memory` short, and the desk says `no heat, check control_board`. `reset` and `clear` then give `Ready to heat.`, with no start since the leak.
4. **Should a broken link count as a new boiler?** If `memory` is a link to a file in the same folder, and that file is moved, an `URGENT` lockout becomes `ok` and the boiler lights. Any folder with no `memory` is `ok` too, such as the one that holds all of the flats.
5. **Are these unseen leaks acceptable?** None is urgent.
   - `fault inlet_leak, fault outlet_leak, fault flue_blocked, demand on, wait 4m` says `no heat, check air_switch`, while gas escapes at full supply. The start fails before the valves are tested.
   - `demand on, wait 1m, fault inlet_leak, fault outlet_leak, demand off, wait 30d` says `ok`, after a month of escaping gas.
   - `fault outlet_leak, fault gas_switch_stuck_open, demand on, wait 4m` says `no heat, check gas_supply`. So do two leaks with the supply 97% low, or 18% low if both valves are also stuck shut.
   - After an inlet leak's lockout and a reset, `fault inlet_leak, fault gas_low, demand on, wait 23s, fix gas_low, wait 2m` heats. That ends the urgency, though the valve still leaks.
6. **Should a flame that has just gone out count as a failure?** After two failed attempts, `demand on, wait 50s, fault draught, wait 6, demand off, wait 1` gives both back. With `power off` for the last two steps, no attempt is used, even with `--attempts 1`.
7. **May a command that exits with 3 have changed the memory?** If a save's last sync fails, `reset` has ended the lockout and `record` has recorded the visit. `clear` puts the history back, unless the disk goes on failing, as NOTES.md says.

### What else was tried, and held
- The 32 cases in examples.jsonl and ticket.jsonl.
- 4,158 runs with one fault each, at 27 moments of a start. Whenever the last start failed, the faulty part was among those to check first.
- Each leak at every level of supply, alone and with stuck valves or a stuck switch. README.md's figures are right, and none of those boilers heated.
- 2,000 random histories of runs, visits and resets, and then `clear`. It kept every lockout, attempt and urgency, and a boiler that was left ready to heat then acted just as a new one.
- 1,500 folders that five earlier versions wrote.
- Twelve each of `run`, `record` and `clear` at once, which shared three sparks. `clear` during a run and after a kill, a file that can't be written, and a failure of each sync.
- Linked and nested folders, odd names, other files in the folder, and the program's output piped into itself.
- Scripts with CRLF, a byte-order mark (refused), text that isn't UTF-8, and numbers out of range.
- A year of demand took 7 s, and a year with a start every 20 minutes took 26 s.
