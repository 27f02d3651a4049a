# Reviews
The owner has settled every question below, and README.md and NOTES.md say what holds today.

## 2027-01-09, at 8b85ef4
**No bug found.** Each example begins with `reset`, at `--speed 0`.

### What was tried, on the built server
- The ticket's seven cases, README.md's two days, and `duty` with an empty bank or just a trace.
- 22,000 random changes, bookings, cancels, rewinds and advances, beside a second server that was
  sent each booked change by hand. The statuses agreed, and the listings were right.
- 48,000 power cuts a minute after random surges, at 630 L/min or less. The vent never reopened.
- A day at each demand up to 644 L/min. The vent first opens at 632.
- Empty, oversized and binary datagrams, odd ids and spaces, the ends of each range, bad options and
  a port that's in use.
- 16 callers at once, each sending every change twice, and callers that left before their reply.
- A stall of 61 seconds at the top speed with bookings, SIGTERM under load, and a restart.
- Ten years with a full timetable, which took 6 seconds, and 300,000 long ids, which held at 26 MB.

### For the owner to decide
1. **Should a booked `duty` that did nothing say so?** After `demand 1000`, `power off`,
   `at 9000 duty a`, `at 9000 replace a` and `advance 9000`, bank a is full but bank b is on duty.
   Bank a was empty when its booking fell due, and `timetable` lists that booking just like one that
   was made. So a planned changeover can go missing unnoticed. See NOTES.md's open question.
2. **Should a repeat be marked as one?** After `#1 power off`, `reset` and `#1 power off` from one
   socket, the reply shows the power off, but it's on. NOTES.md says that `reset` keeps the ids, but a
   script that plays the same day twice within a minute is misled without warning. New sockets meet
   the same thing, which you've accepted: of 1,000 that each sent `#1 advance 1`, 22 had no effect.
3. **Should a stall count toward the minute for which a change is remembered?** Send
   `#k advance 60`, suspend the server, send it again at once, and resume the server 61 seconds later.
   The time is then 120, though the copy was sent within a second. A copy is also made again after
   10,000 newer changes. README.md gives both limits.
4. **Must purity fall with every rise in demand?** It falls overall, but steps up where the beds' turn
   gets a second shorter. After `advance 86400`, the wards get 93.03% at `demand 499`, and 93.16% at
   `demand 500`. In a surge the weak gas is vented, so they get 90.71% at 630, and 91.44% at 800.
5. **Should `reserve_low` stay on with no demand?** After `demand 10000`, `power off`, `advance 1490`,
   `demand 0` and `advance 1`, the banks hold 63 litres in all, and that alarm is off. This is as
   README.md says, since there are then no hours to go by.

### Where the answer is reasonable, but the documents are slightly off
- README.md says that a datagram gets no reply unless it begins with a letter or `#`. Leading white
  space is skipped, as the tests intend, so `power off` with a space before it cuts the power.
- NOTES.md says that a bad change is reported before a too distant time. `at 99999999999999:00 bad`
  is told that its time is too distant, though `at 9999:00 bad` is told of its change.

## 2027-01-09, a second review, at c0376d4
**No bug found.** This one looked where the one above didn't, and mostly at what README.md lists as
only tested. Each example begins with `reset`, at `--speed 0`.

### What was tried, on the built server
- 13 million seconds of random bad days, read one at a time. The purity of the wards, the tank and a
  refilling bank stayed within 0.02 of a point of an oxygen balance worked out from the flows. The
  compressor always gave the right reason, and didn't chatter.
- Recovery from a week without power, at five demands, and from 400 surges that ended at 600 to 631
  L/min. The generator always came back, and never stayed in its cycle of venting.
- The real clock. Four speeds from 1 to 86400 kept time for 70 seconds. A repeat was remembered at
  59.7 seconds, and forgotten at 60.3. Of 2,100 bookings sent just as an idle server woke for its
  second, none was lost or made twice.
- One id from two addresses with the same port, 100 bookings sent twice in one shuffled burst, and a
  poll behind 200 advances of a week, which waited 1.4 seconds. 500,000 requests left it at 2 MB.
- Datagrams from port 0 and from the server's own port, and a second server on the same port.
- Two lines in a datagram, a byte order mark, and numbers and times as people write them, such as
  `1,000` and `7:05pm`. Also other ways to write the options, Ctrl-C, and output that can't be written.

Rule 11 in NOTES.md was tried on a copy of the beds' arithmetic, and not on the server. A search of
9 million surges and cuts for the worst case never got the purity under 90.08% once the vent had
closed. Putting the whole machine to sleep wasn't tried.

### For the owner to decide
1. **Should other lines that look commented out be refused?** You had `# power off` refused for that
   reason, but `## power off` cuts the power, with the id `#`. So does one datagram with `#note` on
   its first line and `power off` on its second, while with `# note` it's refused. Both are as
   README.md says, since any id but an empty one is allowed.

### Where the answer is reasonable, but the documents are slightly off
- NOTES.md says that the exit code is 0 after a signal to stop. If `ready` couldn't be written, as
  with `>&-` or `>/dev/full`, the server answers as usual, but exits with 101. That's the runtime's way.
- README.md says that a bank's purity is null with no gas. After `demand 1017`, `power off` and
  `advance 7575`, bank a is flagged and reads 0 litres, but 99.5%, since it holds a trace.
- README.md says that `reset` leaves everything full, and that the tank reads 700 when full. After a
  `reset` it reads 699, since the wards have just drawn on it.
