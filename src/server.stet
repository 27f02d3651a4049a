// Obeys or refuses the command in each datagram, unless it's a repeat, and words the reply.
import json { Json }
import lru { Lru }
import net
import ./command { Command, Request, max_advance }
import ./listing { ListedBooking, list_bookings }
import ./simulation { Simulation, has_obeyed, has_played_for, refusal_of }
import ./pace { Pace, Speed }
import ./plant { Plant }
import ./status { Status }
import ./proving/status_rules { shows_no_harm, shows_plant }
import ./proving/timetable_rules { lists_bookings }

const remember_for = 1m
const max_remembered = 10_000

// A reply has a status, a timetable or an error. A booking's has its number beside the status.
pub data Reply is Json {
  id: Text? = none,
  status: Status? = none,
  booked: Int? = none,
  timetable: List<ListedBooking>? = none,
  error: Text? = none,
  is_repeat: Bool? = none,  // true if this is an earlier reply sent again, and otherwise left out
}

// A command that a caller gave an id. Datagrams can be lost or duplicated, so it may come again.
data SentCommand { sender: net.Peer, id: Text, command: Command }

pub type Server { simulation: Simulation, pace: Pace, replies: Lru<SentCommand, Reply> }
  claim lru.is_well_formed(@replies)
  claim @replies.max_entries == 10_000 and @replies.max_weight == 10_000

pub fn Server.new(speed: Speed, now: MonotonicTime) -> Server {
  claim result.simulation == Simulation.new()

  Server {
    simulation: Simulation.new(),
    pace: Pace.new(speed, now),
    replies: Lru.new(max_entries: max_remembered, max_weight: max_remembered),
  }
}

// Whether the plant has run for every whole second that's due by this time.
pub spec fn Server.is_up_to_date(self, now: MonotonicTime) -> Bool { @pace.time_due(now) < 1s }

// Runs the plant for the time that's due, or a week of it, and returns whether that was all.
pub fn Server.catch_up(edit self, now: MonotonicTime) -> Bool {
  claim result == @is_up_to_date(now)
  claim has_played_for(
    @simulation.plant.seconds - old @simulation.plant.seconds,
    old @simulation,
    @simulation,
  )

  // No time is dropped or run twice: what was due has either been run or is still due.
  claim if (old @pace).time_due(now) >= 0s {
    @pace.time_due(now) >= 0s
      and (@simulation.plant.seconds - old @simulation.plant.seconds) * 1_000_000
          + @pace.time_due(now).micros()
        == (old @pace).time_due(now).micros()
  }

  @simulation.advance(@pace.take_seconds(now, at_most: max_advance))
  not @pace.is_behind()
}

fn Reply.line(self) -> Text {
  claim json.means(result, self)

  "{json.encode(self)}\n"
}

// Whether the reply has this id, and a status that's right for this plant.
spec fn reports(reply: Reply, id: Text?, plant: Plant, booked: Int?) -> Bool {
  reply.status is some(shown)
    and reply == Reply { id, status: shown, booked }
    and shows_plant(shown, plant)
    and shows_no_harm(shown)
}

// Whether the reply has this id, the timetable and nothing else.
spec fn lists(reply: Reply, id: Text?, simulation: Simulation) -> Bool {
  reply.timetable is some(listed)
    and reply == Reply { id, timetable: listed }
    and lists_bookings(listed, simulation.timetable.bookings, simulation.plant.seconds)
}

// Whether the command was obeyed or refused as it should be, and the reply says so.
spec fn answers(
  reply: Reply,
  id: Text?,
  command: Command,
  was: Simulation,
  now: Simulation,
) -> Bool {
  if refusal_of(command, was) is some(why) {
    return now == was and reply == Reply { id, error: why.message }
  }

  has_obeyed(command, was, now) and match command {
    :timetable => lists(reply, id, now)
    :book(_, _) => reports(reply, id, now.plant, booked: now.timetable.last_number)
    else => reports(reply, id, now.plant, booked: none)
  }
}

fn Server.carry_out(edit self, command: Command, id: Text?) -> Reply {
  claim answers(result, id, command, old @simulation, @simulation)

  if command == :timetable {
    return Reply { id, timetable: list_bookings(@simulation.timetable, @simulation.plant.seconds) }
  }

  booked = @simulation.obey(command) catch refusal { return Reply { id, error: refusal.message } }
  Reply { id, status: Status.of(@simulation.plant), booked }
}

// A repeat gets the reply that the first one got, with a mark, even if that was a refusal.
fn Server.carry_out_once(edit self, sent: SentCommand, now: MonotonicTime) -> Reply {
  claim lru.value_of(@replies, sent) == (lru.live_value_of(old @replies, sent, now) else result)

  // Peeking keeps the commands in the order that they expire, so the oldest is the one pushed out.
  if @replies.peek_index(sent, now) is some(index) {
    return Reply { ..@replies.value(index), is_repeat: true }
  }

  reply = @carry_out(sent.command, sent.id)
  _ = @replies.put(sent, reply, weight: 1, expires: now + remember_for)
  reply
}

// The reply that's remembered for this request, if it's a repeat.
spec fn Server.first_reply(
  self,
  sender: net.Peer,
  id: Text?,
  command: Command,
  now: MonotonicTime,
) -> Reply? {
  if command is :status | :timetable { return none }
  lru.live_value_of(@replies, SentCommand { sender, id: try id, command }, now)
}

// Whether this datagram, from this sender, asks for this command, and it's one to remember.
spec fn is_sent_as(sent: SentCommand, sender: net.Peer, datagram: [u8]) -> Bool {
  sent.sender == sender
    and not (sent.command is :status | :timetable)
    and Request.read(datagram) returns some(request)
    and request.id == sent.id
    and request.command() returns command
    and command == sent.command
}

pub fn Server.reply_to(edit self, sender: net.Peer, datagram: [u8], now: MonotonicTime) -> Text? {
  // A command mustn't reach back into time that has passed, and a status mustn't be out of date.
  proved require @is_up_to_date(now)

  claim (result is none) == (Request.read(datagram) returns none)
  claim if result is none { @simulation == old @simulation }

  // A bad request is told why, and changes nothing. The reply has its id, unless that's the fault.
  claim if Request.read(datagram) fails why {
    @simulation == old @simulation
      and result is some(line)
      and json.means(line, Reply { error: why.message })
  }

  claim if Request.read(datagram) returns some(request) and request.command() fails why {
    @simulation == old @simulation
      and result is some(line)
      and json.means(line, Reply { id: request.id, error: why.message })
  }

  // A repeat changes nothing, and is marked. Any other request is answered as things stand, with no
  // mark.
  claim if Request.read(datagram) returns some(request) and request.command() returns command {
    if (old self).first_reply(sender, request.id, command, now) is some(first) {
      @simulation == old @simulation
        and result is some(line)
        and json.means(line, Reply { ..first, is_repeat: true })
    } else {
      result is some(line) and any reply: Reply {
        json.means(line, reply)
          and answers(reply, request.id, command, old @simulation, @simulation)
      }
    }
  }

  // A command is remembered with the first reply that it got, and no other remembered reply is
  // altered.
  claim every sent: SentCommand {
    if not is_sent_as(sent, sender, datagram) {
      lru.keeps_or_loses(@replies, old @replies, sent)
    } else if lru.live_value_of(old @replies, sent, now) is some(first) {
      lru.value_of(@replies, sent) == first
    } else {
      lru.value_of(@replies, sent) is some(kept) and result is some(line) and json.means(line, kept)
    }
  }

  request = try (Request.read(datagram) catch bad { return Reply { error: bad.message }.line() })
  command = request.command() catch bad {
    return Reply { id: request.id, error: bad.message }.line()
  }

  // Polls aren't remembered, so a busy dashboard can't push other commands out.
  if not command.is_poll() and request.id is some(id) {
    @carry_out_once(SentCommand { sender, id, command }, now).line()
  } else {
    @carry_out(command, request.id).line()
  }
}
