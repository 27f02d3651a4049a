// Why a command that's well written can't be obeyed as things stand.

// The timetable's limits are here because the messages quote them.
pub const max_days_ahead = 365
pub const max_bookings = 100

// The same command might be obeyed a moment later, so the server remembers each of these for a
// repeat. A badly written request gets a BadRequest instead, which is never remembered.
pub table Refusal | message: Str {
  empty_bank      | "that bank is empty, and the reserve changes only to one that holds gas"
  past_time       | "that time is in the past"
  distant_time    | "that time is too distant, at more than {max_days_ahead} days ahead"
  full_timetable  | "the timetable is full, with {max_bookings} bookings"
  unknown_number  | "that number is unknown: no booking on the timetable has it"
}
