// Parses a line into a request, and looks up the names in it.
import ./blowers { Load }
import ./journeys { JourneyId, Urgency }
import ./layout { DockId, Layout }
import ./plant { CarrierId }
import ./refusal { Refusal }

pub type Request = command(Command) | poll(Poll)

pub type Command = send(Send) | add(DockId)

// With no carrier, the station chooses one of its empties.
pub data Send { from: DockId, carrier: CarrierId?, to: DockId, urgency: Urgency, load: Load }

pub type Poll = journey(JourneyId) | journeys | stations | carriers | stretches

const verbs = "SEND ADD JOURNEY JOURNEYS STATIONS CARRIERS STRETCHES"

pub fn parse(site: Layout, line: [u8]) -> Request {
  words = (line.utf8() else fail Refusal.unknown_command).words().list()
  match words {
    ["SEND", ..] => :command(:send(parse_send(site, words[1..])))
    ["ADD", station] => :command(:add(parse_station(site, station)))
    ["JOURNEY", id] => :poll(:journey(JourneyId(parse_number(id))))
    ["JOURNEYS"] => :poll(:journeys)
    ["STATIONS"] => :poll(:stations)
    ["CARRIERS"] => :poll(:carriers)
    ["STRETCHES"] => :poll(:stretches)
    [verb, ..] if verbs.words().has(verb) => fail Refusal.bad_arguments
    else => fail Refusal.unknown_command
  }
}

fn parse_send(site: Layout, words: [Str]) -> Send {
  [from, carrier, to, urgency, ..] = words else fail Refusal.bad_arguments
  Send {
    from: parse_station(site, from),
    carrier: if carrier == "any" { none } else { CarrierId(parse_number(carrier)) },
    to: parse_station(site, to),
    urgency: Urgency.from_name(urgency) else fail Refusal.bad_arguments,
    load: match words[4..] {
      [] => :supplies
      ["fragile"] => :fragile
      else => fail Refusal.bad_arguments
    },
  }
}

fn parse_number(word: Str) -> Int { word.parse_digits(10) else fail Refusal.bad_arguments }

fn parse_station(site: Layout, name: Str) -> DockId {
  site.find_station(name) else fail Refusal.unknown_station
}
