# Reviews

## 2027-01-09, at 8b85ef4
**No bug found.** Each example begins with `reset`, at `--speed 0`.

### What was tried, on the built server
- The ticket's seven cases, README.md's two days, and `duty` with an empty bank or just a trace.
- 22,000 random changes, bookings, cancels, rewinds and advances, beside a second server that was
  sent each booked change by hand. The statuses agreed, and the listings were right.
- 48,000 power cuts a minute after random surges, at 630 L/min or less. The vent never reopened.
- A day at each demand up to 644 L/min. The vent first opens at 632.
- Empty, oversized and binary datagrams, odd ids and spaces, the ends of each range, bad options and
  a port that's in use.
- 16 callers at once, each sending every change twice, and callers that left before their reply.
- A stall of 61 seconds at the top speed with bookings, SIGTERM under load, and a restart.
- Ten years with a full timetable, which took 6 seconds, and 300,000 long ids, which held at 26 MB.

### For the owner to decide
1. **Should a booked `duty` that did nothing say so?** After `demand 1000`, `power off`,
   `at 9000 duty a`, `at 9000 replace a` and `advance 9000`, bank a is full but bank b is on duty.
   Bank a was empty when its booking fell due, and `timetable` lists that booking just like one that
   was made. So a planned changeover can go missing unnoticed. See NOTES.md's open question.
2. **Should a repeat be marked as one?** After `#1 power off`, `reset` and `#1 power off` from one
   socket, the reply shows the power off, but it's on. NOTES.md says that `reset` keeps the ids, but a
   script that plays the same day twice within a minute is misled without warning. New sockets meet
   the same thing, which you've accepted: of 1,000 that each sent `#1 advance 1`, 22 had no effect.
3. **Should a stall count toward the minute for which a change is remembered?** Send
   `#k advance 60`, suspend the server, send it again at once, and resume the server 61 seconds later.
   The time is then 120, though the copy was sent within a second. A copy is also made again after
   10,000 newer changes. README.md gives both limits.
4. **Must purity fall with every rise in demand?** It falls overall, but steps up where the beds' turn
   gets a second shorter. After `advance 86400`, the wards get 93.03% at `demand 499`, and 93.16% at
   `demand 500`. In a surge the weak gas is vented, so they get 90.71% at 630, and 91.44% at 800.
5. **Should `reserve_low` stay on with no demand?** After `demand 10000`, `power off`, `advance 1490`,
   `demand 0` and `advance 1`, the banks hold 63 litres in all, and that alarm is off. This is as
   README.md says, since there are then no hours to go by.

### Where the answer is reasonable, but the documents are slightly off
- README.md says that a datagram gets no reply unless it begins with a letter or `#`. Leading white
  space is skipped, as the tests intend, so `power off` with a space before it cuts the power.
- NOTES.md says that a bad change is reported before a too distant time. `at 99999999999999:00 bad`
  is told that its time is too distant, though `at 9999:00 bad` is told of its change.
