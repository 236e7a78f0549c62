# Reviews

## 2027-01-08, at 05dac57
**No bug was found.** All of this was tried on the built server:
- About 210,000 random commands of every kind, in the hospital and in 180 random layouts. The polls around each were checked for reserves, closures, stand-ins, bookings, the number of carriers, and that a refusal changes nothing. Every journey ended once jams were cleared, stations opened and the bins in FULL unloaded.
- Odd requests: a last line cut short, CRLF, tabs, bad UTF-8, huge numbers, 256 and 257 bytes, HTTP, and lines after an unknown command. Also 50 callers racing for a reserved bin, one that reads 400 long listings late, and a minute's silence.
- Layouts with CRLF or a byte order mark, cut short, doubled, too large, behind a link and from a pipe.
- The limits: 64 zones with 1,809 reserves and 2,000 carriers, a zone 1,997 diverters deep, and 150,000 ended journeys. The slowest reply took 0.22 s, and the largest network used 11 MB.

### For the owner to decide
Each of these follows from a ticket or from NOTES.md, but could hurt a user. The worst is first, and all but the last two are in the built-in hospital.

1. **A backlog of routine loads leaves a station with nothing to send a stat load in.** Keep 20 routine loads under way from storeroom to lab, adding carriers and unloading the lab. After 700 s, send off the pharmacy's four empties. An hour later `SEND pharmacy any icu stat` still answers `ERR no_empties`, while the lab has 250. NOTES.md says that a station that has run out gets one "ahead of the routine traffic", but also that a routine load that's 300 s old goes ahead of any empty that hasn't left, and here they all get that old. Should an empty for such a station move up the line as it waits?
2. **With a reserve on, a jam elsewhere can cut a ward off from empties.** Ask `RESERVE oncology on`, `JAM stores-1/storeroom` and `SEND storeroom any oncology routine`, wait 30 s, and ask `SEND oncology any maternity routine`. After 1,000 s, `SEND oncology any icu stat` answers `ERR no_empties`. The missing carrier has booked one of the two places and the other is reserved, so there's nothing to unload, and FULL answers `OK 0`. After `RESERVE oncology off`, an empty comes. Should an empty be let through the reserved place, since it never stays in the bin?
3. **Without a reserve, a stat load that a jam holds loses its bin to later routine ones.** Ask `JAM stores-2/lab` and `SEND storeroom any lab routine`, and wait 40 s. Send a stat load from pharmacy to oncology, and then routine ones there from maternity and pediatrics. After CLEAR, the stat load waits with `no_room:oncology` until someone unloads.
4. **A stat load waits for a jam that it could go around.** In a ring of four zones with z1 blocked, one from z0 to z2 waits with `zone_blocked:z1`, though the way through z3 is as short and is clear.
5. **`RESERVE station on` answers `ERR bin_too_small` for a bin with one place,** where the ticket says `OK`. This is the open question in NOTES.md.
