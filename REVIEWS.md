# Reviews
The bug below has been mended, and so have items 1, 6, 7 and 8. The owner has decided that items 2, 3, 4, 5 and 9 stay as they are.

## 2027-01-08, at 05dac57
**No bug was found.** All of this was tried on the built server:
- About 210,000 random commands of every kind, in the hospital and in 180 random layouts. The polls around each were checked for reserves, closures, stand-ins, bookings, the number of carriers, and that a refusal changes nothing. Every journey ended once jams were cleared, stations opened and the bins in FULL unloaded.
- Odd requests: a last line cut short, CRLF, tabs, bad UTF-8, huge numbers, 256 and 257 bytes, HTTP, and lines after an unknown command. Also 50 callers racing for a reserved bin, one that reads 400 long listings late, and a minute's silence.
- Layouts with CRLF or a byte order mark, cut short, doubled, too large, behind a link and from a pipe.
- The limits: 64 zones with 1,809 reserves and 2,000 carriers, a zone 1,997 diverters deep, and 150,000 ended journeys. The slowest reply took 0.22 s, and the largest network used 11 MB.

### For the owner to decide
Each of these follows from a ticket or from NOTES.md, but could hurt a user. The worst is first, and all but the last two are in the built-in hospital.

1. **A backlog of routine loads leaves a station with nothing to send a stat load in.** Keep 20 routine loads under way from storeroom to lab, adding carriers and unloading the lab. After 700 s, send off the pharmacy's four empties. An hour later `SEND pharmacy any icu stat` still answers `ERR no_empties`, while the lab has 250. NOTES.md says that a station that has run out gets one "ahead of the routine traffic", but also that a routine load that's 300 s old goes ahead of any empty that hasn't left, and here they all get that old. Should an empty for such a station move up the line as it waits?
2. **With a reserve on, a jam elsewhere can cut a ward off from empties.** Ask `RESERVE oncology on`, `JAM stores-1/storeroom` and `SEND storeroom any oncology routine`, wait 30 s, and ask `SEND oncology any maternity routine`. After 1,000 s, `SEND oncology any icu stat` answers `ERR no_empties`. The missing carrier has booked one of the two places and the other is reserved, so there's nothing to unload, and FULL answers `OK 0`. After `RESERVE oncology off`, an empty comes. Should an empty be let through the reserved place, since it never stays in the bin?
3. **Without a reserve, a stat load that a jam holds loses its bin to later routine ones.** Ask `JAM stores-2/lab` and `SEND storeroom any lab routine`, and wait 40 s. Send a stat load from pharmacy to oncology, and then routine ones there from maternity and pediatrics. After CLEAR, the stat load waits with `no_room:oncology` until someone unloads.
4. **A stat load waits for a jam that it could go around.** In a ring of four zones with z1 blocked, one from z0 to z2 waits with `zone_blocked:z1`, though the way through z3 is as short and is clear.
5. **`RESERVE station on` answers `ERR bin_too_small` for a bin with one place,** where the ticket says `OK`. This is the open question in NOTES.md.

## 2027-01-08, second review, at 14cd433
**One bug was found.**

### Bug: a station that has run out never gets an empty while an earlier one in the layout keeps running out
Use this layout:

    zone z
    diverter d on z 8m
    station store on d 40m bin 2 empties 1
    station ward on d 40m bin 2 empties 1
    station lab on d 40m bin 2 empties 0

- **Input:** Ask `REMOVE 2`, which takes the ward's empty. Then, every few simulated seconds for an hour, ask `UNLOAD lab`, `SEND store any lab routine` and `SEND ward any lab stat`.
- **The right answer:** The ward gets an empty within a few trips, and its stat load goes. NOTES.md says that a station with none on its rack or coming "gets one ahead of the routine traffic", and SPEC.md that empties go where they're needed.
- **What it did:** The store sent 92 routine loads, and got the empty back each time. Every SEND from the ward answered `ERR no_empties`. With the two stations' lines swapped (and `REMOVE 1`), the ward sent 92 and the store 1. This isn't item 1 above, since there's no backlog, and no journey gets near 300 s old.

It also happens in the built-in hospital, with no carrier removed. Every few simulated seconds for two hours, ask `UNLOAD lab`, and `SEND station any lab routine` for each of the other eight. Of 230 empties, 115 went to the storeroom and 115 to the pharmacy. Emergency, icu, surgery, maternity, pediatrics and oncology got none, though they had run out at the start.

### What else was tried
All of this was on the built server, and showed nothing wrong:
- 1,800 single trips in 120 random layouts, whose times by the shortest route, and whose diverters, were worked out separately. A jam caught 1,134 of them, and the stretch, `overdue` and the time after CLEAR were checked too.
- 1,800 rounds of ADD, REMOVE, CLOSE, OPEN and redirected empties. The empties always came to rest, with no shortage left beside a surplus.
- 910 routine loads under urgent traffic and reserves, with 43,000 REDIRECTs of later journeys, many toward the same bin. None was seen to take over 445 s.
- Up to 500,000 requests sent without waiting for replies, on one core and on four, while another caller was served. Also a full server, 2,000 reset connections, 55 s of silence before or within the first line, and a stop and restart while busy.
- A mesh of 64 zones and 1,808 one-place bays, with eight callers sending, redirecting and jamming, and one of them closing stations. The slowest of 198,000 replies took 0.02 s.
- The edge of the 10,000 ended journeys, bad options, and stations named `any`, `on` and `1`.

### More for the owner to decide
Each follows from a ticket or from NOTES.md, but could hurt a user. All but the last are in the built-in hospital.

6. **A stat load can wait for an unloading that FULL doesn't ask for.** Ask `SEND storeroom any oncology routine`, and wait 100 s. Ask `JAM stores-1/storeroom` and the same SEND, wait 30 s, and ask `SEND maternity any oncology stat`. After 1,000 s it still waits with `no_room:oncology`, and FULL answers `OK 0`, yet `UNLOAD oncology` lets it leave at once. Should FULL count a place that a jammed carrier has booked?
7. **CLOSE can give the stand-in's last place to an empty, and let a real load land in the closed ward.** Ask `SEND maternity any pediatrics routine`, `ADD maternity` and `ADD storeroom`, and wait 100 s. Ask `REMOVE 30`, `SEND emergency any oncology routine` (journey 3) and `CLOSE oncology pediatrics`. The empty that was bound for oncology goes to pediatrics, which isn't short, and journey 3 is listed and lands at oncology. Should loads be forwarded before empties?
8. **A load that couldn't be forwarded isn't tried again.** Ask `SEND emergency any icu routine`, `SEND surgery any icu stat`, `CLOSE icu surgery` and `CLOSE surgery emergency`. A new routine load from surgery to icu is delivered to emergency, while the stat one still waits with `closed:icu` after 1,000 s. Neither CLOSE lists it.
9. **One jammed routine load can stop stat loads between two zones that aren't blocked.** Put zones a, b and c in a row, with one-place bays ab and bc, and jam a load for c as it leaves its station in a. After 1,000 s, a stat load from b to c still waits with `no_room:bc`, though that bay is empty. Redirecting the missing carrier to its sender lets it go.
