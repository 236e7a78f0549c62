// Parses a line into a request, and looks up the names in it.
import ./layout { DockId, Layout }
import ./refusal { Refusal }

pub type Request = command(Command) | poll(Poll)

pub type Command = | add(DockId)

pub type Poll = stations | carriers | stretches

const verbs: List<Text> = ["ADD", "STATIONS", "CARRIERS", "STRETCHES"]

pub fn parse(site: Layout, line: [u8]) -> Request {
  words = (line.utf8() else fail Refusal.unknown_command).words().list()
  match words {
    ["ADD", station] => :command(:add(parse_station(site, station)))
    ["STATIONS"] => :poll(:stations)
    ["CARRIERS"] => :poll(:carriers)
    ["STRETCHES"] => :poll(:stretches)
    [verb, ..] if verbs.has(verb) => fail Refusal.bad_arguments
    else => fail Refusal.unknown_command
  }
}

fn parse_station(site: Layout, name: Str) -> DockId {
  site.find_station(name) else fail Refusal.unknown_station
}
