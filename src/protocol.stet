// Parses a line into a request, and looks up the names in it.
import ./blowers { Load }
import ./journeys { JourneyId, Urgency }
import ./layout { DockId, Layout, Stretch }
import ./plant { CarrierId }
import ./refusal { Refusal }

pub type Request = command(Command) | poll(Poll)

pub type Command =
  | send(Send)
  | unload(DockId)
  | cancel(JourneyId)
  | redirect(JourneyId, DockId)
  | close(station: DockId, stand_in: DockId?)
  | open(DockId)
  | reserve(station: DockId, is_on: Bool)
  | add(DockId)
  | remove(CarrierId)
  | jam(Stretch)
  | clear(Stretch)

// With no carrier, the station chooses one of its empties.
pub data Send { from: DockId, carrier: CarrierId?, to: DockId, urgency: Urgency, load: Load }

pub type Poll =
  | journey(JourneyId)
  | journeys
  | stations
  | full_bins
  | missing
  | bays
  | zones
  | diverters
  | carriers
  | stretches
  | status

pub const verbs = """
  SEND UNLOAD CANCEL REDIRECT CLOSE OPEN RESERVE ADD REMOVE JAM CLEAR
  JOURNEY JOURNEYS STATIONS FULL MISSING BAYS ZONES DIVERTERS CARRIERS STRETCHES STATUS
  """

pub fn parse(site: Layout, line: [u8]) -> Request {
  words = (line.utf8() else fail Refusal.unknown_command).words().list()
  match words {
    ["SEND", ..] => :command(:send(parse_send(site, words[1..])))
    ["UNLOAD", station] => :command(:unload(parse_station(site, station)))
    ["CANCEL", id] => :command(:cancel(JourneyId(parse_number(id))))
    ["REDIRECT", id, station] =>
      :command(:redirect(JourneyId(parse_number(id)), parse_station(site, station)))
    ["CLOSE", station] => :command(:close(parse_station(site, station), none))
    ["CLOSE", station, stand_in] =>
      :command(:close(parse_station(site, station), parse_station(site, stand_in)))
    ["OPEN", station] => :command(:open(parse_station(site, station)))
    ["RESERVE", station, "on"] => :command(:reserve(parse_station(site, station), true))
    ["RESERVE", station, "off"] => :command(:reserve(parse_station(site, station), false))
    ["ADD", station] => :command(:add(parse_station(site, station)))
    ["REMOVE", id] => :command(:remove(CarrierId(parse_number(id))))
    ["JAM", stretch] => :command(:jam(parse_stretch(site, stretch)))
    ["CLEAR", stretch] => :command(:clear(parse_stretch(site, stretch)))
    ["JOURNEY", id] => :poll(:journey(JourneyId(parse_number(id))))
    ["JOURNEYS"] => :poll(:journeys)
    ["STATIONS"] => :poll(:stations)
    ["FULL"] => :poll(:full_bins)
    ["MISSING"] => :poll(:missing)
    ["BAYS"] => :poll(:bays)
    ["ZONES"] => :poll(:zones)
    ["DIVERTERS"] => :poll(:diverters)
    ["CARRIERS"] => :poll(:carriers)
    ["STRETCHES"] => :poll(:stretches)
    ["STATUS"] => :poll(:status)
    [verb, ..] if verbs.words().has(verb) => fail Refusal.bad_arguments
    else => fail Refusal.unknown_command
  }
}

fn parse_send(site: Layout, words: [Str]) -> Send {
  [from, carrier, to, urgency, ..] = words else fail Refusal.bad_arguments
  Send {
    from: parse_station(site, from),
    carrier: if carrier == "any" { none } else { CarrierId(parse_number(carrier)) },
    to: parse_station(site, to),
    urgency: Urgency.from_name(urgency) else fail Refusal.bad_arguments,
    load: match words[4..] {
      [] => :supplies
      ["fragile"] => :fragile
      else => fail Refusal.bad_arguments
    },
  }
}

fn parse_number(word: Str) -> Int { word.parse_digits(10) else fail Refusal.bad_arguments }

fn parse_station(site: Layout, name: Str) -> DockId {
  site.find_station(name) else fail Refusal.unknown_station
}

fn parse_stretch(site: Layout, name: Str) -> Stretch {
  site.find_stretch(name) else fail Refusal.unknown_stretch
}
