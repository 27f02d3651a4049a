# Hospital Oxygen Plant

This server simulates a hospital's oxygen plant, so that a supplies officer can test a dashboard
against bad days. Two filter beds take turns separating oxygen from air, and a tank feeds the wards.
Two banks of cylinders back it up, and a compressor refills them in quiet hours. Callers poll it
over UDP while they change the wards' demand and cut the power, by hand or on a timetable. The model
is meant to be plausible, and isn't calibrated to a real plant.

## Running it
Build it with `stet build`, and start it:

    tmp/main --port 9400 --speed 0

It prints `ready` once it's listening on 127.0.0.1, and stops on SIGTERM or Ctrl-C. It saves
nothing. `--speed` is how many simulated seconds pass in each real one, up to 86400, and is 1 by
default. At 0, time moves only by `advance`, and the same changes always lead to the same status.

Then have a bad day, from another bash shell:

    exec 3<>/dev/udp/127.0.0.1/9400
    ask() { echo "$*" >&3; dd bs=65536 count=1 status=none <&3; }
    ask power off
    ask advance 43200    # 12 hours on, bank a is flagged empty and 8.69 hours are left
    ask power on
    ask advance 60       # the generator is venting weak gas
    ask advance 3600     # the compressor is refilling bank a
    ask demand 750
    ask advance 90       # filling has stopped, and the surge has opened the vent

Or book a day ahead, list it, and play it twice:

    ask reset
    ask daily 7:00 demand 450     # the reply has "booked":1 beside the status
    ask daily 22:00 demand 150
    ask at 9:00 power off
    ask at 15:00 power on
    ask timetable                 # four bookings, next due at 25200, 79200, 32400 and 54000
    ask advance 86400             # bank a is being refilled, and holds 12000 litres
    ask rewind                    # it's time 0 again, with the same bookings
    ask advance 86400             # the status is the same as before

## What's proved, and what's tested
**A supplies officer can rely on these.** They're proved for every simulated second, whatever
callers have done or booked.
- Gas below 90% oxygen is all vented. None goes to the wards, the tank or the cylinders.
- Filling stops before ward pressure can suffer. Cylinders are filled only while the tank meets the
  wards' whole demand, and could go on meeting it for twenty minutes with no power.
- The reserve never changes to a bank that reads 0 litres, by itself, by hand or by a booking.
- An empty bank is flagged, and stays flagged until it's full again.
- The wards never go short while a cylinder holds gas, so they see no gap at a changeover.
- The wards don't go short within the hours that a status reports. Only a higher demand, a `reset`
  or a `rewind` ends that promise. If a reply is sent again, its hours count from the first time.
- No gas appears or vanishes as the plant runs. All that's made is vented, stored or delivered.

**These are proved too.**
- A status shows the plant as the request left it, rounded down, and lists an alarm just when its
  own figures call for it. A listing has the right times and skips for every booking.
- A command that's well written and in range is never taken for another, changes only what it names,
  and is refused only for the reasons given below. A refused request changes nothing. Nor does a
  repeat of one that's still remembered, and just those repeats are marked.
- A timetable leaves the plant just as if each change had been sent by hand at its second, however
  the time is cut into advances or stalls. Each booking that falls due is made or counted as
  skipped, and a `rewind` plays the same day again.
- The vent opens and closes at the purities given below, the generator makes what it aims for if the
  tank has room, and the compressor runs just when it has what it needs. Each bed works for 30 to 60
  seconds at a time, and the standby bank takes over by itself only once the other is used up.
- At a demand under 600 L/min, each whole second of supply adds to a tank that's under 699 kPa.
  Until the demand first goes over 630 L/min, nothing but a power cut opens the vent.
- The server makes up any time that it has missed before it answers, and sends nothing but its reply
  to the caller that asked.
- The program's own arithmetic and indexes can't crash it, until a count or a total overflows after
  millions of simulated years. That doesn't cover the libraries that it uses.

**The rest is only tested.**
- The tests check exact purities, and that purity falls with each 25 L/min more that's made.
- They check what the plant starts with, each bed's exact turn, why the compressor is idle, and that
  the generator recovers and a refill finishes. They also check that after a surge, a steady minute
  at 630 L/min or less is enough for the vent to stay closed after the next cut.
- They check which datagrams are ignored, how one is split into an id and words, where the ranges
  end, and which error most badly written requests get.
- They check the JSON's names and nulls, the order of the alarms, and how a listing words a change.
- They check that the server keeps its plant between requests, reads each datagram and sends its
  reply, follows `--speed`, remembers a command for as long as it should, and exits with the right
  code.

## Requests
Send one request in each datagram, as text of at most 512 bytes.

| Request | What it does |
|-|-|
| `status` | Changes nothing |
| `demand N` | Sets the wards' demand, from 0 to 10000 litres a minute |
| `power on`, `power off` | Restores or cuts the power to the generator and the compressor |
| `replace a`, `replace b` | Swaps that bank for a full one |
| `duty a`, `duty b` | Puts that bank on duty, and the other stands by. It's refused if that would mean changing to a bank at 0 litres |
| `advance N` | Moves time on by N seconds, up to a week (604800) |
| `reset` | Goes back to the start: time 0, a demand of 200, everything full, bank a on duty and nothing booked |
| `at TIME CHANGE` | Books a change once, for when `seconds` is TIME, from the present to 365 days ahead |
| `after TIME CHANGE` | The same, with TIME added to the present |
| `daily TIME CHANGE` | Books a change for that time of every day from the present on. TIME is under `24:00` |
| `timetable` | Lists the bookings, and changes nothing |
| `cancel N`, `cancel all` | Removes that booking, or all of them, and undoes nothing. It's refused if no booking has that number |
| `rewind` | Puts the plant back as `reset` does, but keeps the bookings and their numbers, and counts their skips afresh |

The reply is a line of JSON: `{"status":{…}}`, `{"timetable":[…]}` or `{"error":"why"}`. A refused
request changes nothing. A datagram gets no reply if it's too long, isn't UTF-8, or doesn't begin
with a letter or `#`, once any leading white space is skipped.

Datagrams can be lost or duplicated, so a request may begin with an id of your choice, as in
`#17 advance 60`, and its reply then has `"id":"17"`. If the same command comes again with the same
id from the same address and port, it isn't obeyed twice. It gets the first reply, even if that was
a refusal, so its status may be out of date. That reply has `"is_repeat":true` added at the end, and
no other has that field. `status`, `timetable` and a badly written request are always answered
afresh.

The server remembers a command for a real minute, or until 10,000 newer ones have been remembered.
Any time for which it's stalled or suspended counts toward that minute, so a copy that waits out a
long stall is obeyed again. `reset` and `rewind` keep the ids, so use new ones to play a day again.
A new socket may be given the port of one that just closed, so don't start each one's ids from 1.

Any first word that begins with `#` is an id, except `#` alone. So `## power off` is obeyed, with
the id `#`, while `# power off` is badly written. It's told that its id is missing, whatever
follows the `#`, and the reply has no `id`.

## The timetable
CHANGE is `demand N`, `power on`, `power off`, `replace a`, `replace b`, `duty a` or `duty b`. TIME
is whole seconds, or hours and two digits of minutes, as in `7:05` or `36:00`. Time 0 is midnight.

- A booking's reply is `{"status":{…},"booked":N}`. Numbers count up from 1, a refusal uses none,
  and none is used again until a `reset`.
- A change is made as the clock reaches its time, so the status at that second shows the new
  setting, and the flows show it a second later. One that's booked for the present is made at once.
  Those due in the same second are made in order of number.
- A booked `duty` does nothing if its bank is empty when it falls due, and is counted as skipped.
  Naming the bank that's already on duty isn't a skip, even if that bank is empty.
- The timetable holds 100 bookings, and refuses any more. One that has been made stays on it until
  it's cancelled.
- After a `rewind` every booking is due again, and those for time 0 are made at once.
- The status doesn't show what's booked, and `reserve.hours` takes no account of it.

A listing is in order of number. `at` is the booked time in seconds, which for a daily booking is
the time of day, and `next` is when it will next be made, or null. `skipped` is how many times it
has been skipped, since it was booked or since the last `rewind`. A full listing is one datagram of
about 9 KB, so leave room for it.

    {"timetable":[{"number":1,"change":"power off","at":3600,"is_daily":false,"next":3600,"skipped":0}]}

## The status
Pressures are in kPa above the atmosphere, flows (`_lpm`) in litres a minute, and every figure is
rounded down. Flows, ward pressure and the compressor's state are those of the last simulated
second, so they show a change once a second has passed.

| Field | What it holds |
|-|-|
| `seconds`, `has_power` | The simulated time, and whether the power is on |
| `alarms` | Any of `low_ward_pressure`, `reserve_low` (under 4 hours, or the two banks' `litres` add up to under 12000), `on_reserve`, `low_tank_pressure` (under 500 kPa), `power_off`, `weak_gas` (venting), `bank_a_empty` and `bank_b_empty`, in that order |
| `wards` | `demand_lpm`, `flow_lpm`, `pressure_kpa` (normally 400) and `purity_percent` (null with no flow) |
| `generator` | `state` (`supplying`, `venting` or `stopped`), `flow_lpm`, `vented_lpm`, `purity_percent`, `working_bed` (`left` or `right`), `turn_elapsed_seconds`, `turn_length_seconds`, and each bed's nitrogen as `working_load_percent` and `resting_load_percent` |
| `tank` | `pressure_kpa` (700 when full, but a full tank reads 699 while the wards draw on it) and `purity_percent` |
| `compressor` | `flow_lpm`, and `state`, which is `filling` or the first reason not to: `no_power`, `banks_full`, `wards_busy`, `low_purity` or `tank_low` |
| `reserve` | `hours` that the cylinders alone would meet the present demand (null with no demand), `flow_lpm`, the `duty` bank, and banks `a` and `b` |
| `reserve.a`, `reserve.b` | `litres`, `pressure_kpa` (15000 when full), `purity_percent` (null at 0 litres) and `is_flagged_empty` |
| `total_litres` | What has been `made`, `vented`, `filled` into cylinders, `delivered` to the wards and left `unmet`, since time 0 |

## How the plant behaves
- **The beds** swap every 60 seconds when idle, and every 30 from their rated 500 L/min up. They
  give about 95% oxygen at 200 L/min and 93% at 500, and drop below the 90% limit just above 630.
  Purity falls with demand overall, and may step up slightly on the way, as from 499 to 500 L/min.
- **The vent** opens below 90% or in a power cut, and closes once the generator is running at 92%.
  Meanwhile the generator makes just 150 L/min, to clean its beds. After a long cut that takes a few
  minutes. In a surge it happens over and over, and the generator averages about 470 L/min when
  it's asked for 800.
- **The tank** feeds the wards down to 420 kPa, which takes 42 minutes at 200 L/min with no power.
  The reserve makes up what it can't give, and ward pressure falls only when that's used up too.
- **The generator** refills the tank by aiming above the demand, as the table below shows, but makes
  no more than the tank has room for. From a demand of 600 L/min up, the tank doesn't refill,
  so `low_tank_pressure` stays on after a long cut until the demand falls.
- **Each bank** holds 120,000 litres. The wards draw only on the one on duty, until it's used up and
  they need more. The other then takes over, even if `duty` chose the first, and stays on duty when
  the first is full again. `duty` takes no time and needs no power, and the wards draw on the chosen
  bank from the next second.
- **The compressor** moves 100 L/min from the tank into the banks, whenever they have room and it
  has power, a quiet hour, 92% at the generator and 650 kPa in the tank. Any hour is quiet while the
  demand is at most 300 L/min.

| Demand, in L/min | What the generator aims for while it supplies |
|-|-|
| up to 450 | 500 |
| 451 to 550 | the demand plus 50 |
| 551 to 600 | 600 |
| over 600 | the demand, up to 800 |

## The code
To check a change, run `stet prove --thorough` and then `stet test --thorough --scripts`. NOTES.md
has the rules that must always hold, and the small ones that this page leaves out.

The server is built from the files directly in src/, apart from their claims and their `spec` and
`proof` lines, which are only proved.

| File in src/ | What it does |
|-|-|
| main.stet, pace.stet | They have the socket and the clock, and work out how much simulated time is due |
| server.stet | It turns each datagram into a reply, and spots repeats |
| command.stet | It reads a `Request` into a `Command`, or fails with a `BadRequest` |
| simulation.stet, refusal.stet | They apply a command to the plant and the timetable, or give a `Refusal` |
| change.stet, timetable.stet | They have each `Change` that can be sent or booked, and make the booked ones on time |
| plant.stet | It runs each second, using generator.stet, reserve.stet, gas.stet, meters.stet and the decisions in controller.stet |
| status.stet, alarms.stet, listing.stet | They build the status and the list of bookings |

Nothing in src/proving/ runs in the server. The top folder's proofs/ only has what the prover saved.

| File in src/proving/ | What it does |
|-|-|
| plant_rules.stet, status_rules.stet, timetable_rules.stet | They say what a second, a status and a timetable have to do |
| timetable_lemmas.stet | It works out what follows from playing a timetable |
| hours.stet | It proves that the reserve lasts for the hours that are reported |
| vent.stet | It proves that the vent stays closed, and lays out that argument, which begins in generator_bounds.stet |
| lookahead.stet | It says which commands end those two promises |

A module's own tests are beside it, in a .tests file. Those in src/scenes/ run the real main on a
simulated network and clock, with a file for each subject. test/run.stet tries the built server over
real sockets.
