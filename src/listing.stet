// What callers are told about the timetable.
import json { Json }
import ./change { Change }
import ./plant { Time }
import ./timetable { Timetable }
import ./proving/timetable_rules { lists_bookings }

pub data ListedBooking {
  number: Int,
  change: Text,
  at: Int,
  is_daily: Bool,
  next: Int?,  // none when it won't be made again
  skipped: Int,
}

pub ListedBooking is Json { writes_null = true }

// Returns the request that would make this change by hand.
fn request_for(change: Change) -> Text {
  match change {
    :demand(flow) => "demand {flow}"
    :power(true) => "power on"
    :power(false) => "power off"
    :replace(side) => "replace {side.name}"
    :duty(side) => "duty {side.name}"
  }
}

pub fn list_bookings(timetable: Timetable, now: Time) -> List<ListedBooking> {
  claim lists_bookings(result, timetable.bookings, now)

  timetable.bookings.map(booking => ListedBooking {
    number: booking.number,
    change: request_for(booking.change),
    at: booking.at,
    is_daily: booking.is_daily,
    next: booking.next_after(now),
    skipped: booking.skipped,
  })
}
