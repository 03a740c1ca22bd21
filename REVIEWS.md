# Reviews

## 2027-01-08, at d0fcc70

### What was tried
All of it was against the built server, over HTTP.
- Strangers and other customers on 14 routes, an account that takes the administrator's name first, a repeated upload, and a second server on the same data.
- Each stage, a catch-up and a lowering sent twice at once, with a customer editing from three connections and the server killed in between. No acknowledged edit was lost, and no stage was applied twice.
- Odd names, values, SPF terms, times and bodies, a serial that wraps, and the zone files that they give.
- The largest moves: 10,000 domains, 10,000 policies, and 2 MB of policies whose IPv6 addresses grow fivefold. The slowest stage took 4.4 s. An upload with 264,000 aliases, and a publication of 1.5 million replaced addresses, passed too.

No early `free`, overwritten edit or leak between customers was found.

### Bugs
**1. A catch-up drops the warning for a policy that it doesn't take, though its mail will fail.**

Input:
1. Register and publish host.de with `web.host.de` A 192.0.2.1, lifetime 86400, and ann.de with `ann.de` TXT `v=spf1 ip4:192.0.2.0/24 -all`, lifetime 3600.
2. Upload a move from 192.0.2.1 to 198.51.100.1, shorten it and publish. It has `warnings` 1, for ann.de.
3. ann.de's customer saves the TXT as `v=spf1 ip4:192.0.2.0/24 ip4:192.0.2.1 -all`, lifetime 172800. Publish.
4. Send `POST /moves/:id/catch-up` with `{}`. It rightly gives `taken` 0, since ann.de wouldn't be ready in time.

The right answer is `warnings` 1, for ann.de. README.md warns of each policy in which a passing range covers an old address, while no passing term "as it would be after the switch" covers the new one. The switch won't write this record, so nothing in it will cover 198.51.100.1. (The catch-up's ticket said "as an upload would", but an upload would have planned the record, and this move hasn't.)

The program gave `warnings` 0, and an empty `GET /moves/:id/warnings`. In a run with shorter lifetimes, the switch was then accepted, and the export still had `ip4:192.0.2.0/24 ip4:192.0.2.1 -all`, which rejects the new machine's mail. The same 0 comes with lifetime 3600, if ann.de is in `except` or is held by another move. The domain does show as a straggler until the switch, and 192.0.2.1 stays `in_use`.

### For the owner to decide
These are gaps that README.md or NOTES.md names, or limits that few would reach. Each was tried, and could hurt someone.
1. **A late lowering delays the switch** (the open question in NOTES.md). A move whose wait was over got 200 for a lowering, and then 409 `too_early` for the whole of its earlier short lifetime. That can't be undone, so it could cost a maintenance window.
2. **A customer who saves a shortened record keeps the short lifetime for good.** Their list of records shows the shortened lifetime. Saving that back turned 86400 into the move's `short_ttl`, and the restore left it so.
3. **A switch doesn't wait for what's deleted after the upload.** After the shorten, `www.ann.de` A, lifetime 86400, became a CNAME to the moved host. A catch-up listed the alias, and the switch was accepted at once, a day before visitors would forget the old address. Nor did a switch wait for an SPF policy that was deleted before the upload. Both times the retirement did wait.
4. **Mail can fail with no warning.** `v=spf1 ip4:192.0.2.0/24 -all ip4:198.51.100.0/24` gets none, though the last term is never reached. A policy pasted with a zone file's quotes is accepted, isn't moved, and is exported with the quotes in its text.
5. **One customer's zone can hold up everyone's switch.** An NS record for a name in its own domain that has no address was accepted after the upload, though a name server may refuse that zone. While it's unconfirmed, the switch gets `too_early`, and staff can neither mend the zone nor drop it from the move.
6. **Many aliases block an upload or a catch-up, with no hint of whose they are.** 60 domains with 3,500 long-named CNAMEs each gave 413 `over_memory` to both, even with all 60 in `except`.
7. **A crowded address can't be moved at all.** With 6,001 domains that each have two records on it, leaving out 1,000 still gives `move_too_large`, and no more may be left out.
8. **A move can use up a customer's quota of edits.** After just the shorten of a domain with 130 policies of 500 addresses, changing an unrelated A record got 409 `too_many_edits`.
9. **Each lowering of such a move is slower than the last.** With two of those domains, the 26th lowering within one lifetime got 422 `over_cpu` in one run, and the 31st in another. Reading the move then took 7 s, and its switch 10 s, which is the limit.
10. **A mistyped address is `free`.** 192.0.2.11, which no record had ever named, got the same status as an address that's safe to retire.

## 2027-01-08, at e5fabfa

### What was tried
All of it was against the built server, where the review above hadn't looked. The code is the same, so that review's bug is still open.
- Data from the builds at 59dea1d and 1622f9e, killed during a wait. This build caught both moves up, lowered them, kept their waits and finished them.
- Every list, read 1, 7 and 1,000 items at a time, with names of the longest length. Unknown fields, nulls and repeated idempotency keys.
- A journal that's cut short, damaged, missing, behind a link or out of room. The store refused to start or to write, or logged what it dropped. When its folder was swapped under the running server, one more edit got 200 and went to the old folder, and the next got 503.
- 100,000 domains with an alias and a warning each (1.5 s to upload), 100 zones of about 1 MB, 60 lowerings of a 10,000-record move, and that move uploaded and canceled 100 times (2 s for the last upload).
- Two moves that share an address, and large domains that are left out.

No early switch, early `free` of a known record's address or overwritten edit was found.

### Bugs
**1. Left-out domains can still make an upload or a catch-up fail.** It takes a lot of aliases, but each domain is within its quota, and there's no way round.

Input:
1. Register host.de with `web.host.de` A 192.0.2.1, lifetime 300.
2. Register c1.de to c30.de for one customer. Each has 20,000 CNAMEs to `web.host.de`, named `h1.c1.de` to `h20000.c1.de` and so on. Publish.
3. Upload a move from 192.0.2.1 to 198.51.100.1, with all 30 in `leave_out`.

The right answer is 201, with `records` 1 and `aliases` 0. README.md says that a left-out domain "has no record, alias or warning in the move, and causes no refusal or wait", and NOTES.md gives leaving domains out as the cure for too many aliases.

The program gave 413 `over_memory`, again on a repeat and after a restart. With 20 such domains it gave 201. Staff can't edit those records, so the address can't be moved until the customer deletes them. (Item 6 above tried `except`, which NOTES.md says doesn't help. This is `leave_out`.)

With all of them left out, these fail too:
- 1,000 domains with 600 such CNAMEs each: 413.
- 40 domains with 3,400 CNAMEs each to `a.a.….host.de` (120 `a` labels), in a move of `*.host.de` A and AAAA: 422 `over_cpu`, after 10 s.
- A catch-up. Point the 30 domains' CNAMEs at `hub.c1.de` instead, and the upload and a catch-up are accepted. Once their customer saves `hub.c1.de` CNAME `web.host.de`, a catch-up for one straggler in host.de gets 413.

### For the owner to decide
Each was tried, and could hurt someone. They're in addition to the ten above.
1. **A moved name server's address is `free` while the registry may still hand it out.** host.de had NS `ns1.host.de`, whose A record had lifetime 1. Its old address was `free` a second after the move, with no warning. The registry's copy of that address (the glue) isn't known here, and README.md doesn't say to change it. Retiring the machine could take down every domain that it serves.
2. **A domain that's registered to the wrong customer stays theirs.** That account could edit it, while the right customer and the administrator got 404. Registering it again got 409 `domain_taken`, and nothing removes it.
3. **Nothing shows whose record delays a switch.** One customer saved a lifetime of 30 days, and then 300 again. A move uploaded after that had to wait 30 days, yet its plan showed 300 for every record, and neither it nor `too_early` named the domain to leave out.
4. **A catch-up can undo another move.** Two moves swapped 192.0.2.1 and 198.51.100.1, and both were shortened. Once the first was restored, its record was a straggler of the second, whose catch-up took it and whose switch sent it back. Both sites ended on 192.0.2.1. That follows from what a straggler is, though NOTES.md says that the other move's "change isn't undone".
5. **A stale save puts the old address back.** After the move, a customer saved their earlier values with one added, and got 200. The next export named the address that had been `free`. It's `in_use` again, but nobody is told.
6. **Merging two addresses can make a policy reject its own mail.** Moving 192.0.2.1 and 192.0.2.2 to one address turned `v=spf1 -ip4:192.0.2.2 ip4:192.0.2.1 -all` into `v=spf1 -ip4:198.51.100.1 ip4:198.51.100.1 -all`, with `warnings` 0.
