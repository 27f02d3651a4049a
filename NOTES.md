# Notes

## Open questions
- **What is the purity limit?** The spec gives no figures. It's 90% here, the bottom of the usual
  range for "oxygen 93%". The plant's sizes are made up too, to suit a county hospital.
- **What are quiet hours?** They go by demand and not by the time of day, since a busy night is no
  time to fill cylinders. The simulation has no time of day.
- **When does a bank count as refilled?** Only when it's full, or the first litre would clear the
  flag. A flagged bank that's partly filled is still used if the wards need it.
- **When does a bank count as empty?** When it reads `litres: 0`, which is under a litre, since
  figures are rounded down. The wards still get that trace before the reserve changes banks. With
  under 8 litres a bank already reads 0 kPa, but isn't flagged for that.
- **Should the generator hold back in a surge?** It follows the demand until its gas is too weak,
  vents, and tries again. So it gives a steady 630 L/min when asked for 630, but averages about 470
  when asked for 800, and the banks drain faster. It could instead stop at what it can keep up.
- **Should the tank refill on a busy day?** From a demand of 500 L/min up, the generator makes only
  what the wards take, so a tank that a power cut drained stays at 420 kPa, with no alarm. It could
  instead run a little over the demand.
- **Who may call?** The spec has no sign-in, and any caller can cut the power, so the server
  listens only on the loopback address.

## Rules that must always hold
1. Gas below the purity limit never goes to the wards or into cylinders.
2. Filling stops before ward pressure is allowed to suffer.
3. The reserve changes banks only when the other holds gas.
4. An empty bank stays flagged until it's replaced or refilled.
5. The wards never go short while a cylinder holds gas.
6. The reserve lasts at least as many hours as the plant reports, if demand doesn't rise.
7. No gas appears or vanishes: all that's made is vented, stored or delivered.
8. A request changes only what it names, and its reply shows the plant as the request left it, with
   every figure rounded down. A repeat changes nothing, and gets the first reply.
9. A request takes effect at the present, and never in time that has already passed.

## Other rules
- The compressor fills the standby bank first, and then the one on duty.
- The reserve changes banks only at a moment when the wards need its gas, so an empty bank can stay
  on duty while the other is replaced or refilled.
- A bank can be replaced at any time, even if it's on duty or not empty. Bought gas is 99.5% oxygen.
- The valves, the reserve and the readings go on working in a power cut.
- Any power cut of a second or more opens the vent, which closes when the generator is running at 92%.
- The generator makes at most 800 L/min, and 150 while it vents.
- A bed's turn is shortened if the flow rises partway through, but isn't lengthened if it falls.
- When the wards go short, their pressure falls in step with the share of their demand that's unmet.
- `reset` doesn't forget the ids of earlier changes. Nor does it restart the second that's under
  way, so the first one after it may come early.
- A `#` by itself is an empty id, and not a comment: `# power off` cuts the power.
- A server that was suspended makes up all the time that it missed before it answers again.
- `--port 0` listens at a port that the system picks, and doesn't say which.
- The exit code is 0 after a signal to stop, 2 for a bad option, and 1 if the port can't be used.
