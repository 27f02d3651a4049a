// Turns each datagram into a change to the plant and a reply.
import json { Json }
import lru { Lru }
import net
import ./command { Command, Request, max_advance }
import ./orders { has_obeyed, obey }
import ./pace { Pace, Speed }
import ./plant { Plant, has_run_for, spends_reserve_on_demand }
import ./status { Status }
import ./status_rules { shows_no_harm, shows_plant }

const remember_for = 1m
const max_remembered = 10_000

// A reply has either a status or an error.
pub data Reply is Json { id: Text? = none, status: Status? = none, error: Text? = none }

// A change that a caller gave an id. Datagrams can be lost or duplicated, so it may come again.
data SentChange { sender: net.Peer, id: Text, order: Command }

pub type Server { plant: Plant, pace: Pace, replies: Lru<SentChange, Text> }
  claim lru.is_well_formed(@replies)
  claim @replies.max_entries == 10_000 and @replies.max_weight == 10_000

pub fn Server.new(speed: Speed, now: MonotonicTime) -> Server {
  claim result.plant == Plant.new()

  Server {
    plant: Plant.new(),
    pace: Pace.new(speed, now),
    replies: Lru.new(max_entries: max_remembered, max_weight: max_remembered),
  }
}

// Whether the plant has run for every whole second that's due by this time.
pub spec fn Server.is_up_to_date(self, now: MonotonicTime) -> Bool { @pace.time_due(now) < 1s }

// Runs the plant for the time that's due, or a week of it, and returns whether that was all.
pub fn Server.catch_up(edit self, now: MonotonicTime) -> Bool {
  claim result == @is_up_to_date(now)
  claim has_run_for(@plant.seconds - old @plant.seconds, old @plant, @plant)
  claim spends_reserve_on_demand(@plant.seconds - old @plant.seconds, old @plant, @plant)

  // No time is dropped or run twice: what was due has either been run or is still due.
  claim if (old @pace).time_due(now) >= 0s {
    @pace.time_due(now) >= 0s
      and (@plant.seconds - old @plant.seconds) * 1_000_000 + @pace.time_due(now).micros()
        == (old @pace).time_due(now).micros()
  }

  @plant.advance(@pace.take_seconds(now, at_most: max_advance))
  not @pace.is_behind()
}

fn Reply.line(self) -> Text {
  claim json.means(result, self)

  "{json.encode(self)}\n"
}

// Whether a caller that reads this JSON gets its id back, and a status that's right for this plant.
spec fn reports(line: Str, id: Text?, plant: Plant) -> Bool {
  any reply: Reply {
    json.means(line, reply)
      and reply.id == id
      and reply.error is none
      and reply.status is some(shown)
      and shows_plant(shown, plant)
      and shows_no_harm(shown)
  }
}

fn Server.carry_out(edit self, order: Command, id: Text?) -> Text {
  claim has_obeyed(order, old @plant, @plant)
  claim reports(result, id, @plant)

  obey(edit @plant, order)
  Reply { id, status: Status.of(@plant) }.line()
}

// A repeat gets the reply that the first one got.
fn Server.carry_out_once(edit self, change: SentChange, now: MonotonicTime) -> Text {
  claim lru.value_of(@replies, change) == result

  // Peeking keeps the changes in the order that they expire, so the oldest is the one pushed out.
  if @replies.peek_index(change, now) is some(index) { return @replies.value(index) }
  reply = @carry_out(change.order, change.id)
  _ = @replies.put(change, reply, weight: 1, expires: now + remember_for)
  reply
}

// The reply that's remembered for this request, if it's a repeat.
spec fn Server.first_reply(
  self,
  sender: net.Peer,
  id: Text?,
  order: Command,
  now: MonotonicTime,
) -> Text? {
  if order == :status { return none }
  lru.live_value_of(@replies, SentChange { sender, id: try id, order }, now)
}

// Whether this datagram, from this sender, asks for this change.
spec fn is_sent_as(change: SentChange, sender: net.Peer, datagram: [u8]) -> Bool {
  change.sender == sender
    and change.order != :status
    and Request.read(datagram) is some(asked)
    and asked.id == change.id
    and asked.command() returns wanted
    and wanted == change.order
}

pub fn Server.reply_to(edit self, sender: net.Peer, datagram: [u8], now: MonotonicTime) -> Text? {
  // A change mustn't reach back into time that has passed, and a status mustn't be out of date.
  proved require @is_up_to_date(now)

  claim (result is none) == (Request.read(datagram) is none)
  claim if result is none { @plant == old @plant }

  // A bad request is told why, and changes nothing.
  claim if Request.read(datagram) is some(asked) and asked.command() fails why {
    @plant == old @plant
      and result is some(line)
      and json.means(line, Reply { id: asked.id, error: why.message })
  }

  // A repeat changes nothing, and any other request is carried out and told the new status.
  claim if Request.read(datagram) is some(asked) and asked.command() returns wanted {
    if (old self).first_reply(sender, asked.id, wanted, now) is some(first) {
      @plant == old @plant and result == first
    } else {
      has_obeyed(wanted, old @plant, @plant)
        and result is some(line)
        and reports(line, asked.id, @plant)
    }
  }

  // A change is remembered with the reply that it got, and no other remembered reply is altered.
  claim every change: SentChange {
    if is_sent_as(change, sender, datagram) {
      lru.value_of(@replies, change) == result
    } else {
      lru.keeps_or_loses(@replies, old @replies, change)
    }
  }

  request = try Request.read(datagram)
  order = request.command() catch refusal {
    return Reply { id: request.id, error: refusal.message }.line()
  }

  // Polls aren't remembered, so a busy dashboard can't push changes out.
  if order != :status and request.id is some(id) {
    @carry_out_once(SentChange { sender, id, order }, now)
  } else {
    @carry_out(order, request.id)
  }
}
