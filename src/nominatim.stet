// Reads the replies of Nominatim's /reverse.
import json { Json }
import ./label { Label, PlaceName }

data Reply is Json { error: Text?, display_name: Text?, address: Address? }

data Address is Json {
  road: Text?,
  village: Text?,
  town: Text?,
  city: Text?,
  hamlet: Text?,
  municipality: Text?,
}

// Returns the label that the body of a successful response gives, or none if it isn't an answer.
pub fn read_reply(body: [u8]) -> Label? {
  // Nothing that the server says can pass for a failure, or for a fault in the log.
  claim if result is some(answer) { answer.is_answer() }

  reply = try json.try_decode<Reply>(try body.utf8())
  if reply.error is some(message) {
    return if message == "Unable to geocode" { :unresolved(:no_place) } else { none }
  }

  name = try (reply.address?.road_and_town() else first_name([reply.display_name]))
  :place(name)
}

// Returns "road, town", or whichever of the two the address has.
fn Address.road_and_town(self) -> PlaceName? {
  road = first_name([@road])
  town = first_name([@village, @town, @city, @hamlet, @municipality])
  if road is some(road_name) and town is some(town_name) { return "{road_name}, {town_name}" }
  road else town
}

// Returns the first that's neither missing nor blank.
fn first_name(candidates: [Text?]) -> PlaceName? {
  for candidate in candidates {
    if candidate is some(name) and not name.is_blank() { return name }
  }

  none
}
