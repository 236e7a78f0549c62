# Notes

## What must always hold
1. A zone never has two carriers moving.
2. A diverter never turns with a carrier inside.
3. A carrier isn't launched or redirected unless it has somewhere to land, so no bin or bay overflows.
4. No carrier appears or vanishes unless someone adds or removes it.
5. What I send arrives where its `to` says, once that station is open, as long as bins are unloaded, jams are cleared and stat traffic lets up. Only REDIRECT or a stand-in changes its `to`. No amount of urgent or routine traffic, or of empties, can keep it waiting for ever.
6. A fragile load never travels at full speed.
7. A carrier that's reported missing is in the stretch that the report names.
8. No journey or empty gets ahead of a stat one just by having waited.
9. Nothing lands at a closed station, apart from the journeys that its CLOSE listed.
10. While a station's reserve is on, only a stat journey is given the last free place in its bin.
11. A station that has run out gets an empty, as long as one stays spare, its bin has a place for it, jams are cleared and stat traffic lets up. No amount of urgent or routine traffic, or of other stations' needs, can keep it waiting for ever.
12. No load waits at its station for a closed one while a new SEND between those two would be forwarded.

## Other rules
README.md explains the terms, and has the rules that aren't here.

### Travel
- Carriers travel at 8 m/s, or 4 m/s if fragile. A diverter is 1 m long, a carrier stops 4 m past its junction, and diverters take 2 s to turn, twice in each leg. A moving carrier is never interrupted.
- A route crosses as few bays as possible. Traffic isn't spread over equally short routes.

### The line
- Launches are decided after a landing, a carrier going missing, or any command but JAM that isn't refused. Turning 300 s old launches nothing by itself. Carriers that land or go missing at the same moment are dealt with one at a time, in the layout's order of zones, so a blower may go to a routine carrier in the same moment that a stat one reaches its bay.
- A place in line counts for a carrier's blower, its first call on places and the turn that it lends. A routine load or empty rises to urgent when it's 300 s old or more, counted from its `sent` time, at its station or in a bay. Nothing rises to stat, and polls show the urgency that it was sent with. An empty that hasn't been launched goes last if its station is only short. If its station has run out, it goes as an urgent journey that was sent when that happened, behind any journey sent in the same moment.
- A carrier at its station has first call on no place if its bin is full, its destination is closed or a jam holds it. Even a stat carrier waits for a full bin. Otherwise it has first call on every place that it needs, so one behind it may show `no_room` for a bin or a bay that still looks free.
- A carrier that's waiting for a place lends its turn to the carriers in bays that hold the places, until one is free. That place then goes to the first in line. If its bin is full, it lends its turn only for the bin, and if a closure or a jam holds it, it lends none.
- A lent turn goes first to those inside the full bay, starting with any that don't need the lender's blower, and otherwise by their places in line. A long wait doesn't change which way out of the bay a stat carrier's turn is used. But if two want the same blower, age counts, even if a second stat load then waits a run longer. That isn't against rule 8.

### Jams
- No poll shows a jam until it catches a carrier, whose 5 s count from when it was due at the end of that stretch. Nothing sets out through a blocked zone, and carriers that are already under way keep their bookings.
- A jam holds a carrier at its station if its route crosses the blocked zone, or needs a bin or a bay whose places are all booked by carriers that the jam keeps from reaching it.
- After CLEAR, a carrier that's due or late starts that stretch again, and any other carries on. Removing a missing carrier also clears its jam.

### Empties
- An empty needs a place in the bin like any carrier, but goes straight on to the rack. Until it's launched, its own station can still use it, and its `sent` time is that of its launch. One that's on its way counts toward its station's empties, unless a jam holds it up.
- A station that wants empties, and has none on its rack or coming, has run out. Those are served first, starting with the one that has been out the longest without a break, and ties go in the layout's order. Then come the other short stations, starting with those that have the fewest. A station is sent at most one empty each time that launches are decided.
- A short station gets the nearest surplus, counted in bays. If none can reach one that has run out, it borrows, but never another station's last.
- For a station that has run out, each zone is two sources: its surplus, and all that it could lend, which includes the surplus. If the source that was promised turns out to have none left, it's set back until the station's next break. An empty from it then goes in line behind the journeys that were 300 s old when it failed, which matters only once the station has been out for over 300 s. The station uses the source whose empty would go earliest in line, and among those a surplus before a loan, and then the nearest.

### REDIRECT
- A journey that hasn't left can go anywhere but its own station (`same_station`). Naming a journey's present destination leaves it as it is, unless that's closed, when it's like any REDIRECT to a closed station.
- One in a tube, moving or missing, first finishes that leg, so it's `too_late` if the leg ends in a bin. From its bay it takes the route with the fewest bays, which may lead back, even to its sender. If both ways out are equally short, it keeps the one that it was going to take.
- That route can't enter a blocked zone that the rest of its old one didn't (`zone_blocked`). The leg that it's on counts as part of that, so a missing carrier may turn back through the zone that it's blocking.
- The route is booked all at once, and the places that are no longer needed are given up. A new place has to be free, and no carrier ahead in line may have first call on it (`no_room`). That line includes empties that haven't been launched, and its ages are as of the request.

### Closed stations
- A closed station can still send and be unloaded, and all the empties on its rack are surplus. A journey for it that hasn't left shows `closed:STATION`, whatever else holds it.
- A stand-in must be open (`station_closed`), and then another station (`same_station`). Closing a closed station starts afresh, with the new stand-in or none.
- If a stand-in has been closed too, a SEND or a REDIRECT goes to that one's, and so on. `same_station` goes by where it ends up. If the chain ends at a closed station, it's `station_closed`, and only a malformed request, an unknown station, or an unknown or ended journey is refused before that.
- CLOSE tries to forward each journey that's bound for the station, and each load that hasn't left and is bound for any other closed one. Each is redirected to where a SEND to its destination would now go, and keeps its destination if that REDIRECT would be refused. The loads are tried first and then the empties, both in the order of the line. The line is drawn up once, as the station closes, and nothing is launched until all have been tried.

### Reserves
- A reserve shuts out any load or empty that isn't stat, however long it has waited. It then waits with `no_room:STATION` as for any full bin, and can't be redirected or forwarded into that place. A place is free if no carrier is in it, has booked it, or is ahead in line with first call on it.
- Every reserve starts off, and a closed station can have one. Turning it on takes no place from a journey that has left, and bays have no reserve. RESERVE refuses a bad last word (`bad_arguments`) before an unknown station.

### Numbers and time
- Carrier and journey numbers aren't used twice in a run. The last 10,000 journeys to end can still be polled.
- If the machine can't keep up, simulated time runs slower than `--speed` asks.
