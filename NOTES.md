# Notes

## What must always hold
1. A zone never has two carriers moving.
2. A diverter never turns with a carrier inside.
3. A carrier isn't launched or redirected unless it has somewhere to land, so no bin or bay overflows.
4. No carrier appears or vanishes unless someone adds or removes it.
5. What I send arrives where its `to` says, once that station is open, as long as bins are unloaded, jams are cleared and stat traffic lets up. Only REDIRECT or a stand-in changes its `to`. No amount of urgent or routine traffic, or of empties, can keep it waiting for ever.
6. A fragile load never travels at full speed.
7. A carrier that's reported missing is in the stretch that the report names.
8. No journey or empty gets ahead of a stat one just by having waited.
9. Nothing lands at a closed station, apart from the journeys that its CLOSE listed.
10. While a station's reserve is on, only a stat journey is given the last free place in its bin.
11. A station that has run out gets an empty, as long as one stays spare, its bin has a place for it, jams are cleared and stat traffic lets up. No amount of urgent or routine traffic, or of other stations' needs, can keep it waiting for ever.
12. No load waits at its station for a closed one while a new SEND between those two would be forwarded.

## Other rules
- Carriers travel at 8 m/s, or 4 m/s if fragile. A diverter is 1 m long, a carrier stops 4 m past its junction, and diverters take 2 s to turn, twice in each leg.
- A route crosses as few bays as possible, and doesn't change to avoid a jam. Traffic isn't spread over equally short routes.
- "Somewhere to land" means a place in every bay on the way, and in the receiving bin at the end. A carrier leaves its station only once it has them all.
- Waiting carriers go by urgency, and then in the order that they were sent. Empties for stations that are only short are last until they're launched. A moving carrier is never interrupted.
- A routine journey goes in line as an urgent one once it's 300 s old or more, counted from its `sent` time. That goes for a load or an empty, at its station or in a bay, and for its blower, its first call on places and the turn that it lends. Nothing rises to stat, and polls show the urgency that it was sent with.
- Turning 300 s old launches nothing by itself. It counts from the next time that launches are decided, which is after a landing, a carrier going missing, or any command but JAM that isn't refused.
- Carriers that land or go missing at the same moment are dealt with one at a time, in the layout's order of zones. So a blower may go to a routine carrier in the same moment that a stat carrier reaches its bay.
- A waiting carrier has first call on the places that it needs, so one behind it may show `no_room` for a bin or a bay that still looks free.
- A carrier in a bay takes the turn of one that's waiting for a place that it holds, but only until a place is free. Those inside the full bay go first, starting with any that don't need the waiting carrier's blower. Otherwise they go by their places in line, except that a long wait doesn't change which way out of the bay a stat carrier's turn is used. Once one leaves, its place in that bay goes to the first in line.
- When a stat turn is lent and two carriers want the same blower, age counts, even if a second stat load then waits a run longer. That isn't against rule 8.
- A carrier that's waiting at its station for a full bin keeps no bay for itself. Even a stat carrier waits for a full bin.
- A jam holds a carrier at its station if its route crosses the blocked zone, or needs a bin or a bay whose places are all booked by carriers that the jam keeps from reaching it. It then has first call on no place, not even in its bin.
- A carrier is missing once it's 5 s late for the end of a stretch. Nothing sets out through its zone until it's freed or removed, and carriers that are already under way keep their bookings.
- No poll shows a jam until it catches a carrier. After CLEAR, a carrier that's due or late starts that stretch again, and any other carries on. Removing a missing carrier also clears its jam.
- A station that's only short of empties gets the nearest surplus, counted in bays, after the routine traffic. Those with the fewest are served first, and any station is sent at most one empty after a command, a landing or a carrier going missing. An empty that's held up by a jam isn't counted as coming.
- A station that wants empties, and has none on its rack or coming, has run out. The one that has been out the longest without a break is served first, and ties go in the layout's order. It gets the nearest surplus, and if none can reach it, it borrows, but never another station's last.
- Until it's launched, the empty for a station that has run out goes in line as an urgent journey that was sent when the station ran out, behind any journey sent in that same moment. That goes for its blower, its first call on places and the turn that it lends. Its `sent` time is that of its launch.
- Each zone is two sources for that empty: its surplus, and all that it could lend, which includes the surplus. If the promised source turns out to have none left, it's set back until the station's next break: an empty from it goes in line behind the journeys that were then 300 s old. So nothing changes in a station's first 300 s out. The station uses the source whose empty would go earliest in line, and among those a surplus before a loan, and then the nearest.
- An empty needs a place in the bin like any carrier, but goes straight on to the rack. Until it's launched, its own station can still use it.
- A redirected journey keeps its number, urgency, load and `sent` time. Naming its present destination leaves it as it is, unless that's closed, when it's like any REDIRECT to a closed station. One that hasn't left can go anywhere but its own station (`same_station`).
- One in a tube, moving or missing, first finishes that leg, so it's `too_late` if the leg ends in a bin. From the bay that it's in or heading for, it takes the route with the fewest bays, which may lead back, even to its sender. If both ways out are equally short, it keeps the one that it was going to take.
- That route can't enter a blocked zone that the rest of its old one didn't (`zone_blocked`). The leg that it's on counts as part of that, so a missing carrier may turn back through the zone that it's blocking. The route is booked all at once, and the places that are no longer needed are given up. A new place has to be free, and no carrier ahead in line may have first call on it (`no_room`). That line includes empties that haven't been launched, and its ages are as of the request.
- Nothing sets out for a closed station. A journey for it that hasn't left shows `closed:STATION` whatever else holds it, has first call on no place, and lends no turn. The station can still send and be unloaded, and wants no empties, so all on its rack are surplus.
- A stand-in must be open (`station_closed`), and then another station (`same_station`). Closing a closed station starts afresh, with the new stand-in or none.
- CLOSE redirects each journey that's bound for the station to the stand-in, and one whose REDIRECT would be refused keeps its destination. It tries all the loads first, in the order of the line, and then the empties, in that order too. First call on places is as for any REDIRECT. The line is drawn up once, as the station closes, and nothing is launched until all have been tried. OPEN brings none of them back.
- Each CLOSE also tries every load that hasn't left and is bound for any closed station, in its place in that line. It goes where a SEND to that station would now go, or keeps its destination if that's refused with `station_closed` or `same_station`. Journeys that have left for another closed station aren't tried again.
- A SEND or a REDIRECT to a closed station goes to its stand-in, or if that's closed too, to that one's, and so on. `same_station` goes by where it ends up. If the chain ends at a closed station, it's `station_closed`, and only a malformed request, an unknown station, or an unknown or ended journey is refused before that.
- While a station's reserve is on, a bin with one free place counts as full for any load or empty that isn't stat, however long it has waited. So it waits with `no_room:STATION`, lending its turn and keeping no bay, and can't be redirected or forwarded into that place. A place is free if no carrier is in it, has booked it, or is ahead in line with first call on it.
- A bin with one place can't have a reserve, so `RESERVE station on` answers `ERR bin_too_small` there.
- Every reserve starts off, and only RESERVE changes it, even at a closed station. Turning it on takes no place from a journey that has left, and bays have no reserve. A bad last word is refused (`bad_arguments`) before an unknown station is.
- Carrier and journey numbers aren't used twice in a run. The last 10,000 journeys to end can still be polled.
- If the machine can't keep up, simulated time runs slower than `--speed` asks.
