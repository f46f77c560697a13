# Reviews

## 2027-01-09, of 73eefc7
Two bugs were found, both in how a folder is reached. None was found in the start sequence, the diagnosis or `clear`.

### Bugs, worst first
**1. A run whose folder is replaced erases the new folder's gas-leak lockout, with no warning.**

    printf 'demand on\nwait 365d\n' | tmp/main run tmp/flat - > /dev/null &
    sleep 1
    rm -r tmp/flat
    printf 'fault inlet_leak\ndemand on\nwait 1m\n' | tmp/main run tmp/flat -   # LOCKED OUT
    tmp/main desk tmp/flat     # tmp/flat: URGENT, check inlet_valve
    wait
    tmp/main desk tmp/flat     # tmp/flat: ok

- Right answer: the last line still says `URGENT`, and exits with 1. Nobody reset that boiler, and only a reset ends a lockout (SPEC.md, and rules 4 and 9 in NOTES.md). The first run could stop with 3, as its memory's folder has gone.
- What it did: the first run exited with 0. The lockout, the urgency and the leak's start were gone, and the note said `Ready to heat.` That happened three times out of three.
- Moving the folder aside, and moving a locked-out boiler's folder to its name, loses that lockout too. So does copying a locked-out `memory` into the folder during the run.

**2. A folder that's spelled with `/.` at the end is refused.** This one is small, and loses nothing.

    printf 'fault inlet_leak\ndemand on\nwait 1m\n' | tmp/main run tmp/leak -
    tmp/main desk tmp/leak/.

- Right answer: `tmp/leak/.: URGENT, check inlet_valve`, with exit code 1. The folder is there and can be read, and `tmp/leak/./`, `tmp/leak//` and `.` all work.
- What it did: `tmp/leak/.: unreadable`, with exit code 2. The reason doesn't name the folder: `"(an invalid path, such as one with a name that's empty, . or .., or contains a slash)": the path or the operation is invalid`. `run`, `notes`, `reset`, `record` and `clear` refuse it in the same words.

### Gaps for the owner to decide
Each was seen, and could hurt a user. Most look deliberate. Commas separate a script's steps.
1. **Should `clear` refuse an urgent boiler?** This is NOTES.md's open question. After a leak, `reset` and `clear` print `Cleared.`, and the desk says just `URGENT`, where the ticket says `ok`. Nothing then says which valve leaked.
2. **Should an urgent line keep naming the valve?** After a leak and a reset, `fault fan_worn, demand on, wait 2m` gives `URGENT, check fan`. After eight such failed starts, the note names no valve at all.
3. **Should damage keep a boiler urgent?** Cut a leak's `memory` short, and the desk says `no heat, check control_board`. `reset` and `clear` then give `Ready to heat.`, with no start since the leak.
4. **Should a broken link count as a new boiler?** If `memory` is a link to a file in the same folder, and that file is moved, an `URGENT` lockout becomes `ok` and the boiler lights. Any folder with no `memory` is `ok` too, such as the one that holds all of the flats.
5. **Are these unseen leaks acceptable?** None is urgent.
   - `fault inlet_leak, fault outlet_leak, fault flue_blocked, demand on, wait 4m` says `no heat, check air_switch`, while gas escapes at full supply. The start fails before the valves are tested.
   - `demand on, wait 1m, fault inlet_leak, fault outlet_leak, demand off, wait 30d` says `ok`, after a month of escaping gas.
   - `fault outlet_leak, fault gas_switch_stuck_open, demand on, wait 4m` says `no heat, check gas_supply`. So do two leaks with the supply 97% low, or 18% low if both valves are also stuck shut.
   - After an inlet leak's lockout and a reset, `fault inlet_leak, fault gas_low, demand on, wait 23s, fix gas_low, wait 2m` heats. That ends the urgency, though the valve still leaks.
6. **Should a flame that has just gone out count as a failure?** After two failed attempts, `demand on, wait 50s, fault draught, wait 6, demand off, wait 1` gives both back. With `power off` for the last two steps, no attempt is used, even with `--attempts 1`.
7. **May a command that exits with 3 have changed the memory?** If a save's last sync fails, `reset` has ended the lockout and `record` has recorded the visit. `clear` puts the history back, unless the disk goes on failing, as NOTES.md says.

### What else was tried, and held
- The 32 cases in examples.jsonl and ticket.jsonl.
- 4,158 runs with one fault each, at 27 moments of a start. Whenever the last start failed, the faulty part was among those to check first.
- Each leak at every level of supply, alone and with stuck valves or a stuck switch. README.md's figures are right, and none of those boilers heated.
- 2,000 random histories of runs, visits and resets, and then `clear`. It kept every lockout, attempt and urgency, and a boiler that was left ready to heat then acted just as a new one.
- 1,500 folders that five earlier versions wrote.
- Twelve each of `run`, `record` and `clear` at once, which shared three sparks. `clear` during a run and after a kill, a file that can't be written, and a failure of each sync.
- Linked and nested folders, odd names, other files in the folder, and the program's output piped into itself.
- Scripts with CRLF, a byte-order mark (refused), text that isn't UTF-8, and numbers out of range.
- A year of demand took 7 s, and a year with a start every 20 minutes took 26 s.
