# Hospital Oxygen Plant

A simulated oxygen plant, for testing a dashboard against bad days. Two filter beds take turns
separating oxygen from air, and a tank feeds the wards. Two banks of cylinders back it up, and a
compressor refills them in quiet hours. Callers poll it over UDP while they change the wards' demand
and cut the power, by hand or on a timetable.

## Running it
Build it with `stet build`, and start it:

    tmp/main --port 9400 --speed 0

It prints `ready` once it's listening on 127.0.0.1, and stops on SIGTERM or Ctrl-C. It saves nothing.
`--speed` is how many simulated seconds pass in each real one, up to 86400, and is 1 by default. At
0, time moves only by `advance`, and the same changes always lead to the same status.

Then have a bad day, from another bash shell:

    exec 3<>/dev/udp/127.0.0.1/9400
    ask() { echo "$*" >&3; dd bs=65536 count=1 status=none <&3; }
    ask power off
    ask advance 43200    # 12 hours on, bank a is flagged empty and 8.69 hours are left
    ask power on
    ask advance 60       # the generator is venting weak gas
    ask advance 3600     # the compressor is refilling bank a
    ask demand 750
    ask advance 90       # filling has stopped, and the surge has opened the vent

Or book a day ahead, list it, and play it twice:

    ask reset
    ask daily 7:00 demand 450     # the reply has "booked":1 beside the status
    ask daily 22:00 demand 150
    ask at 9:00 power off
    ask at 15:00 power on
    ask timetable                 # four bookings, next due at 25200, 79200, 32400 and 54000
    ask advance 86400             # bank a is being refilled, and holds 12000 litres
    ask rewind                    # it's time 0 again, with the same bookings
    ask advance 86400             # the status is the same as before

## Requests
Send one request in each datagram, as text of at most 512 bytes.

| Request | What it does |
|-|-|
| `status` | Changes nothing |
| `demand N` | Sets the wards' demand, from 0 to 10000 litres a minute |
| `power on`, `power off` | Restores or cuts the power to the generator and the compressor |
| `replace a`, `replace b` | Swaps that bank for a full one |
| `duty a`, `duty b` | Puts that bank on duty, and the other stands by. It's refused if that would mean changing to a bank at 0 litres |
| `advance N` | Moves time on by N seconds, up to a week (604800) |
| `reset` | Goes back to the start: time 0, a demand of 200, everything full, bank a on duty and nothing booked |
| `at TIME CHANGE` | Books a change once, for when `seconds` is TIME, from the present to 365 days ahead |
| `after TIME CHANGE` | The same, with TIME added to the present |
| `daily TIME CHANGE` | Books a change for that time of every day from the present on. TIME is under `24:00` |
| `timetable` | Lists the bookings, and changes nothing |
| `cancel N`, `cancel all` | Removes that booking, or all of them, and undoes nothing |
| `rewind` | Puts the plant back as `reset` does, but keeps the bookings and their numbers, and counts their skips afresh |

The reply is a line of JSON: `{"status":{…}}`, `{"timetable":[…]}` or `{"error":"why"}`. A refused
request changes nothing. A datagram gets no reply if it's too long, isn't UTF-8, or doesn't begin
with a letter or `#`, once any leading white space is skipped.

Datagrams can be lost or duplicated, so a request may begin with an id of your choice, as in
`#17 advance 60`, and its reply then has `"id":"17"`. If the same command comes again with the same id
from the same address and port, it isn't obeyed twice. It gets the first reply with `"is_repeat":true`
added at the end, so its status may be out of date. No other reply has that field.

A repeat gets the first reply even if that was a refusal. `status`, `timetable` and a badly written
request are always answered afresh.

The server remembers a command for a real minute, or until 10,000 newer ones have come. A stall
counts toward that minute, so a copy that waits out a long one is obeyed again. `reset` and `rewind`
keep the ids, so use new ones to play a day again. A new socket may be given the port of one that
just closed, so don't start each one's ids from 1.

Any first word that begins with `#` is an id, except `#` alone. So `## power off` is obeyed, with
the id `#`, while `# power off` is badly written. It's told that its id is missing, whatever follows
the `#`, and the reply has no `id`.

## The timetable
CHANGE is `demand N`, `power on`, `power off`, `replace a`, `replace b`, `duty a` or `duty b`. TIME
is whole seconds, or hours and two digits of minutes, as in `7:05` or `36:00`. Time 0 is midnight.

- A booking's reply is `{"status":{…},"booked":N}`. Numbers count up from 1, a refusal uses none,
  and none is used again until a `reset`.
- A change is made as the clock reaches its time, so the status at that second shows the new
  setting, and the flows show it a second later. One that's booked for the present is made at once.
  Those due in the same second are made in order of number.
- A booked `duty` does nothing if its bank is empty when it falls due, and is counted as skipped.
  Naming the bank that's already on duty isn't a skip, even if that bank is empty.
- The timetable holds 100 bookings. One that has been made stays on it until it's cancelled.
- After a `rewind` every booking is due again, and those for time 0 are made at once.
- The status doesn't show what's booked, and `reserve.hours` takes no account of it.

A listing is in order of number. `at` is the booked time in seconds, which for a daily booking is
the time of day, and `next` is when it will next be made, or null. `skipped` is how many times it
has been skipped, since it was booked or since the last `rewind`. A full listing is one datagram of
about 9 KB, so leave room for it.

    {"timetable":[{"number":1,"change":"power off","at":3600,"is_daily":false,"next":3600,"skipped":0}]}

## The status
Pressures are in kPa above the atmosphere, flows (`_lpm`) in litres a minute, and every figure is
rounded down. Flows, ward pressure and the compressor's state are those of the last simulated
second, so they show a change once a second has passed.

| Field | What it holds |
|-|-|
| `seconds`, `has_power` | The simulated time, and whether the power is on |
| `alarms` | Any of `low_ward_pressure`, `reserve_low` (under 4 hours, or the two banks' `litres` add up to under 12000), `on_reserve`, `low_tank_pressure` (under 500 kPa), `power_off`, `weak_gas` (venting), `bank_a_empty` and `bank_b_empty`, in that order |
| `wards` | `demand_lpm`, `flow_lpm`, `pressure_kpa` (normally 400) and `purity_percent` (null with no flow) |
| `generator` | `state` (`supplying`, `venting` or `stopped`), `flow_lpm`, `vented_lpm`, `purity_percent`, `working_bed` (`left` or `right`), `turn_elapsed_seconds`, `turn_length_seconds`, and each bed's nitrogen as `working_load_percent` and `resting_load_percent` |
| `tank` | `pressure_kpa` (700 when full, but a full tank reads 699 while the wards draw on it) and `purity_percent` |
| `compressor` | `flow_lpm`, and `state`, which is `filling` or the first reason not to: `no_power`, `banks_full`, `wards_busy`, `low_purity` or `tank_low` |
| `reserve` | `hours` that the cylinders alone would meet the present demand (null with no demand), `flow_lpm`, the `duty` bank, and banks `a` and `b` |
| `reserve.a`, `reserve.b` | `litres`, `pressure_kpa` (15000 when full), `purity_percent` (null at 0 litres) and `is_flagged_empty` |
| `total_litres` | What has been `made`, `vented`, `filled` into cylinders, `delivered` to the wards and left `unmet`, since time 0 |

## How the plant behaves
- **The beds** swap every 60 seconds when idle, and every 30 from their rated 500 L/min up. They give
  about 95% oxygen at 200 L/min and 93% at 500, and drop below the 90% limit just above 630.
  Purity falls with demand overall, and may step up slightly on the way, as from 499 to 500 L/min.
- **The vent** opens below 90% or in a power cut, and closes once the generator is running at 92%.
  Meanwhile the generator makes just 150 L/min, to clean its beds. After a long cut that takes a few
  minutes. In a surge it happens over and over, so a demand of 800 L/min gets about 470 on average.
- **The tank** feeds the wards down to 420 kPa, which takes 42 minutes at 200 L/min with no power.
  The reserve makes up what it can't give, and ward pressure falls only when that's used up too.
- **The generator** refills the tank by aiming above the demand, as the table below shows, but makes
  no more than the tank has room for. From a demand of 600 L/min up, the tank doesn't refill,
  so `low_tank_pressure` stays on after a long cut until the demand falls.
- **Each bank** holds 120,000 litres. The other takes over when the one on duty runs dry, even if
  `duty` chose that one, and stays on duty when the first is full again. `duty` takes no time and
  needs no power, and the wards draw on the chosen bank from the next second.
- **The compressor** moves 100 L/min from the tank into the banks. It needs power, a quiet hour, 92%
  at the generator and 650 kPa in the tank. Any hour is quiet while the demand is at most 300 L/min.

| Demand, in L/min | What the generator aims for while it supplies |
|-|-|
| up to 450 | 500 |
| 451 to 550 | the demand plus 50 |
| 551 to 600 | 600 |
| over 600 | the demand, up to 800 |

## What's proved, and what's tested
**The plant.** These are proved for every simulated second, whatever callers have done or booked:
- Gas below 90% is all vented. None goes into the tank or the cylinders, or to the wards. The vent
  also opens in a power cut. It closes once the generator is running at 92%, and no sooner.
- From the second after the vent closes, the generator makes what the table above says, or less if
  that's all the tank has room for. With the demand under 600 L/min and the tank under 699 kPa, each
  whole second with the vent closed leaves more gas in the tank.
- If the demand hasn't been over 630 L/min since the start, a `reset` or a `rewind`, nothing but a
  power cut opens the vent. So once it has closed after a cut, it stays closed until the next.
- Cylinders are filled only while the tank meets the wards' whole demand, and has enough left to
  go on meeting it for twenty minutes with no power. They are filled whenever they have room and
  the compressor has what it needs.
- The reserve never changes to a bank at 0 litres, by itself, by hand or by a booking. It changes by
  itself only when the one on duty is used up and the wards need more. Until then, they get nothing
  from the standby bank.
- An empty bank is flagged, and stays flagged until it's full again.
- The wards never go short while a cylinder holds gas, so they see no gap at a changeover.
- No gas appears or vanishes in the running plant: all that's made is vented, stored or delivered.
  The cylinders lose only what the wards get from them, and each total adds up its flow.
- The beds swap after no less than 30 seconds of running, and no more than 60.

**The timetable.** These are proved for any bookings:
- An `advance`, or time that passes by itself, leaves the plant just as if it had been run a second
  at a time, with each booked change sent by hand at its second, in order of number. So it doesn't
  matter how the time is cut into advances or stalls.
- Each time that a booking falls due, it's made or its `skipped` goes up by one, and never both.
  It's skipped just when it's a `duty` that would be refused by hand. The count starts from 0 when
  it's booked and at each `rewind`, and nothing else changes it.
- A booking is added under the next number, and leaves the others alone. Its change is made at once
  if it's due, and otherwise waits.
- A booking is refused if its time is past or too distant, or the timetable is full. Any other that's
  well formed is accepted.
- `cancel` removes just what it names, and leaves the plant alone. An unknown number is refused.
- `rewind` keeps the bookings, and gives the plant that the server began with, with the changes for
  time 0 made. So the same timetable, left alone, gives the same day.
- Changes that are sent by hand leave the timetable alone, and `reset` empties it.

**The replies.** These are proved from a request's words to the JSON that's handed to the socket:
- A command that's well formed and in range is always understood, and never taken for another.
  `demand`, `power` and `replace` change just what they name, `advance` runs for just that long, and
  `reset` gives the plant that the server began with. `status`, `timetable` and a refused request
  leave the plant and the timetable alone.
- `duty` puts the bank that it names on duty and changes nothing else, so each bank's litres and
  purity, and the hours, stay the same. It's refused for a standby bank at 0 litres, and no other.
- A badly written booking is told of its first fault, however large its time is: how the time is
  written, a daily time that isn't under 24:00, and then the change.
- A request whose first word is just `#` gets the error for a missing id, with no `id`, and isn't
  remembered.
- Every field of the status shows the plant as the request left it, rounded down. The hours go by the
  present demand, and ward pressure by how much of the last second's demand was met. A bank's purity
  is null just when it reads 0 litres.
- A booking's reply has its number. A listing has every booking in order of number, each with the
  right `at`, `is_daily`, `next` and `skipped`.
- Each alarm is listed when the figures in the same status call for it, and never otherwise. For
  `low_tank_pressure`, that's when the tank reads under 500 kPa. For `reserve_low`, it's when the
  hours read under 4, or the two banks read under 12000 litres together, whatever the demand.
- No status shows under 90% at the wards, in the tank, in a bank or from a generator that's
  `supplying`. None shows an unflagged bank at 0 litres, or filling while ward pressure is low.
- The wards don't go short within the `hours` that are reported. Only a `reset`, a `rewind` or a higher
  demand ends that promise, whether the demand is sent by hand or a booking falls due.
- A command with an id is remembered with its reply. A repeat that's still remembered leaves the
  plant alone and gets that reply, so its figures and its hours are from the time of the first one.
  It's marked with `is_repeat`, and no other reply is.
- No request is answered while a whole simulated second is still due, even after a stall, and
  catching up drops none of that time.
- The server sends nothing but these replies, each to the caller that asked.

It's also proved that the program's own arithmetic and indexes can't crash it, until a count or a
total overflows after millions of simulated years. That doesn't cover the libraries that it uses.

**The rest is only tested:**
- Purity: its exact value at the wards, in the tank and in a refilled bank, where only the 90% limit
  is proved. Also that the generator's purity falls with each 25 L/min more that it makes. A smaller
  step can raise it slightly.
- In the model: each turn's length, that the generator recovers and a refill finishes, the reason
  that an idle compressor gives, what the tank and the banks hold at the start, and that bank a is
  then on duty.
- After a surge: that the vent stays closed after a later cut, if the demand has by then been steady
  at 630 L/min or less for a minute.
- In a request: which datagrams are ignored, splitting one into an id and words, and where the
  ranges of `demand` and `advance` end.
- In a reply: how the JSON's names and nulls are written, the order of the alarms, how a listing
  words each change, and which error a badly written request gets, unless it's a booking
  with a time.
- In the server: that it keeps the same plant and timetable from one request to the next, that each
  datagram is read and its reply is in fact sent, that simulated time follows `--speed` and the real
  clock, how long a command is remembered, and the exit codes.

The model is meant to be plausible, and isn't calibrated to a real plant.

## The code
In src/, plant.stet runs each second, using generator.stet, reserve.stet, gas.stet and the decisions
in controller.stet. change.stet has the changes that callers make to it, and timetable.stet makes the
booked ones on time. command.stet reads a request, and simulation.stet applies it to the plant and the
timetable. status.stet builds the status, and listing.stet the list of bookings. server.stet joins
those up and spots repeats. main.stet has the socket and the clock.

src/proving/ is only for the proofs. status_rules.stet and timetable_rules.stet say what a status and
a timetable have to do, timetable_lemmas.stet works out what follows for the plant, and
generator_bounds.stet shows that the vent stays closed.
