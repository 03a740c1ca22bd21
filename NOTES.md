# Notes

## Open questions about the spec
None.

## Rules that must always hold
README.md explains the terms.

1. No switch is committed while a longer lifetime that it must wait for is running, and a customer's edit alone never lengthens the wait. A catch-up never puts `earliest_switch` later than both its `switch_by` and what it was.
2. An old address is never declared free while a known record points to it, even in a left-out domain, or could still be remembered.
3. A customer's intervening edit is never overwritten. A move never writes a record that was saved after its upload, unless a catch-up has taken that very save.
4. A customer sees and edits only their own domains.
5. Only an administrator commits a stage, catches up a shortened move or lowers its short lifetime. The stages go in order, once each.
6. A move changes no value but the addresses that were uploaded, and those only at its switch. A lowering lengthens no record's lifetime. However often it was lowered, a finished move leaves each record that it didn't skip with the lifetime that it had when it was planned or last taken.
7. A move never writes a domain that it left out.
8. There's always an administrator, even if two demote each other at once.
9. No record is ever held by two moves.
10. No upload makes an address old in one move and new in another, while both have a switch ahead.
11. After an upload or a catch-up, a move warns of exactly the policies, outside its left-out domains, that fail the warning rule as its switch would then leave them.
12. Nothing that a move writes uses up a customer's allowance of edits.

## Other rules
- No domain or account is removed or transferred, and no password is changed.
- `ADMIN_NAME` adds its account once. A restart doesn't undo that account's demotion.
- A, AAAA, CNAME, MX, NS, SRV, TXT and CAA records are stored. Any other is refused, so a domain that needs one, or DNSSEC, has to have it added to the export.
- Only each record's form is checked, so a name server may refuse a zone. An export that wasn't loaded mustn't be confirmed, so a switch that waits for it is held up until the customer mends it.
- Names are written in full, in ASCII (`xn--mller-kva.de` for müller.de). Case and a final dot don't matter.
- An IPv4-mapped address (`::ffff:192.0.2.1`) is that IPv4 address. In an SPF policy, it keeps that form when it's moved. A mapped range (`ip6:::ffff:192.0.2.0/120`) covers IPv4 addresses, but a wider one such as `ip6:::/0` doesn't.
- An SPF policy is switched with the other records, so the old machine should stop sending then. A malformed term points to no address, and isn't changed.
- For warnings, each of a record's policies is judged by itself, and only this move's switch is taken into account. A range's bits past its prefix are ignored, as in `ip4:192.0.2.1/24`.
- A domain needs an NS record at its own name, and a CNAME can't share its name with another record.
- A lifetime is 0 to 30 days, so that no lifetime can delay a switch for longer. A record has up to 100 values and 8,000 bytes, and a domain about 1 MB of records. A move to longer addresses may take them past that.
- A zone's SOA record is generated, from its first name server and `hostmaster@` the domain. Its serial goes up by one for each record written, and starts again from 0 after 4,294,967,295. The one that `GET /zones` lists doesn't start again, and that's the one to confirm.
- A publication that covers more than about 100,000 replaced records may be refused as too large, and then has to be sent in parts. Each clears about 100,000 of a domain's forgotten addresses from the store, and leaves any more to the next.
- A customer's edit is refused if their own saves and deletes in that domain would then have replaced over 50,000 addresses that could still be remembered. A replaced record that had no address counts as one.
- A move has up to 10,000 address changes. Each old address has one new address of the same family, and no address is both old and new. Several may go to the same new one.
- A skipped record counts toward its move's 2 MB with the size that it had when it was planned or last taken.
- A straggler that another move has since changed is taken as that move left it.
- A catch-up may be sent without a body. An operator's gets 403 unless the move is `planned`, even where an administrator's would get 409.
- A lowering whose value is well formed but too high gets its 400 only after any 404, 403 or 409.
- Warnings and aliases have no limit of their own, but an upload is saved as one change. With more than about 100,000 of them it may get 413, and some domains then have to be left out. So may a catch-up that adds or drops that many. `except` doesn't help there, and the move goes on as it was.
- A chain of aliases isn't followed through a domain that's stored elsewhere. If one stored domain is inside another, a record of the target's very name counts in either. Otherwise only the inner domain decides whether a wildcard covers the target.
- An alias's customer sees the target that they wrote, and nothing of another domain's records.
