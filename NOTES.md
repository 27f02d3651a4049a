# Notes

## Open questions
None.

## Rules that must always hold
1. Gas below the purity limit never goes to the wards or into cylinders.
2. Filling stops before ward pressure is allowed to suffer.
3. The reserve changes banks only when the other holds gas, whether by itself, by hand or by a
   booking.
4. An empty bank stays flagged until it's replaced or refilled.
5. The wards never go short while a cylinder holds gas, so they see no gap at a changeover.
6. The reserve lasts at least as many hours as the plant reports, if demand doesn't rise. A booked
   rise counts as a rise.
7. No gas appears or vanishes: all that's made is vented, stored or delivered.
8. While the demand is under 600 L/min and the tank is under 699 kPa, each whole second that the
   generator supplies leaves more gas in the tank.
9. After a power cut at a steady demand of 630 L/min or less, the vent doesn't open again once it
   has closed. A demand is steady once it has been unchanged for a minute before the cut.
10. A request changes only what it names. So choosing a bank moves no gas, and leaves each bank's
    litres and purity, and the reserve's hours, as they were.
11. A request takes effect at the present, and never in time that has already passed. So a server
    that was suspended makes up all the time that it missed before it answers again.
12. A status shows the plant as the request left it, with every figure rounded down, and never shows
    what's booked.
13. A status has `low_tank_pressure` just when it shows the tank under 500 kPa. It always has
    `reserve_low` when it shows under 12000 litres in the two banks together.
14. A repeat changes nothing, and gets the first reply, even if that was a refusal. A reply has
    `is_repeat` just when it's an earlier reply sent again.
15. At every second, the plant is just as if each booked change had been sent by hand at its time,
    whatever the speed, the size of an advance or a stall. Each time that a booking falls due, it's
    either made once or counted once in `skipped`. None is early, late or made once cancelled.
16. After each `rewind`, the same timetable left alone gives the same day.

## Other rules
These are the ones that neither SPEC.md nor README.md gives.

### The generator and the wards
- The valves, the reserve and the readings go on working in a power cut. A cut opens the vent only
  if it lasts for a second or more.
- The second in which the vent closes isn't a whole second of supply. It reads `supplying`, but the
  flow is still 150 L/min, so the tank can fall.
- A bed's turn is shortened if the flow rises partway through, but isn't lengthened if it falls.
- When the wards go short, their pressure falls in step with the share of their demand that's unmet.

### The reserve
- A bank is empty when it reads 0 litres, which is under a litre. With under 8 litres it reads 0 kPa,
  but isn't flagged for that.
- The wards still get the trace in an empty bank, before the reserve changes banks. If `duty` leaves
  one on standby, they get it once the chosen bank is used up, and the reserve doesn't change banks
  for it.
- An empty bank can stay on duty while the other is replaced or refilled, until the wards need gas.
- The compressor fills the standby bank first, and then the one on duty.
- A flagged bank that's partly filled is still used if the wards need it, and `duty` can choose it.
- A bank can be replaced at any time, even if it's on duty or not empty. Bought gas is 99.5% oxygen.

### The timetable
- All callers share one timetable, and any of them can cancel any booking.
- A booked `duty` is accepted whatever its bank holds. If it's skipped, it doesn't wait for gas,
  but a daily one is due again the next day.
- An `after` booking keeps the time that it worked out to, so a `rewind` replays it at that time.
- A booking with several faults is told of the first, however large its time is: how its time is
  written, a daily time that isn't under 24:00, its change, a past or too distant time, and then a
  full timetable.

### Repeats
- A repeat may spell a number or a time another way, as in `at 60` and `at 0:01`.
- A booking that's refused as too distant isn't badly written, so it's remembered, however large its
  time is.
- Seconds, hours or a booking's number over 2^56 are read as 2^56. So two requests with one id that
  differ only in such a number count as a repeat. Both are refused anyway.

### The server
- `reset` and `rewind` don't restart the second that's under way, so the first one after them may
  come early.
- `--port 0` listens at a port that the system picks, and doesn't say which.
- The exit code is 0 after a signal to stop, 2 for a bad option, and 1 if the port can't be used.
  If `ready` couldn't be written, the server still answers, but exits with 101 after the signal.
