// Turns each datagram into a change to the plant and a reply.
import json { Json }
import ./command { Command, max_advance }
import ./pace { Pace, Speed }
import ./plant { Plant }
import ./status { Status }

// A reply has either a status or an error.
pub data Reply is Json { status: Status? = none, error: Text? = none }

pub type Server { plant: Plant, pace: Pace }

pub fn Server.new(speed: Speed, now: MonotonicTime) -> Server {
  Server { plant: Plant.new(), pace: Pace.new(speed, now) }
}

// Call this before each request, so that a change doesn't reach back into time that has passed.
pub fn Server.catch_up(edit self, now: MonotonicTime) {
  @plant.advance(@pace.take_seconds(now, at_most: max_advance))
}

// Returns none for a datagram that isn't a request. A reply never looks like one, so two servers
// can't be made to answer each other forever.
fn request_words(datagram: [u8]) -> List<Str>? {
  text = (try datagram.utf8()).trim()
  if (try text.get(0)).is_letter() { text.words().list() } else { none }
}

fn Server.apply(edit self, order: Command) {
  match order {
    :status => {}
    :demand(flow) => @plant.set_demand(flow)
    :power(is_on) => @plant.set_power(is_on)
    :replace(side) => @plant.replace_bank(side)
    :advance(seconds) => @plant.advance(seconds)
    :reset => @plant = Plant.new()
  }
}

pub fn Server.reply_to(edit self, datagram: [u8]) -> Text? {
  order = command.parse(try request_words(datagram)) catch refusal {
    return "{json.encode(Reply { error: refusal.message })}\n"
  }

  @apply(order)
  "{json.encode(Reply { status: Status.of(@plant) })}\n"
}
