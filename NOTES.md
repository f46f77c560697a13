# Notes

## Open questions
SPEC.md gives no numbers and leaves these open. Each has the answer that was chosen.
- **Does an ignition that's cut short use up an attempt?** Yes, whether the power failed or the demand ended. Otherwise a flickering supply could release gas without limit. So a sound boiler locks out if that happens on every allowed attempt in a row.
- **Should a gas leak get more attempts?** No. A valve that may be passing gas, or a flame with the gas off, locks out at once.
- **When are the attempts given back?** After a minute of flame, when the demand ends with a proven flame, or at a reset. So a flame that always fails after more than a minute is relit without limit, each time after a full purge.

## Rules that must always hold
1. Ignition never begins without a full purge with proven airflow.
2. A lost flame closes both valves within the set number of ticks, and gas that never lights is shut off too.
3. Using up the allowed attempts locks the boiler out. Cutting the power never earns another attempt.
4. A lockout survives power cuts, and only a deliberate reset ends it.
5. Gas is never let through to the burner until each valve has been tested by itself in that start.
6. Damp on the flame rod is never taken for a flame.
