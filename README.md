# Domain Record Move Planner

An HTTP service that stages a server move across customers' domain records, and says when the old machines can be retired.

An operator uploads the address changes, and the service finds the records and aliases that they affect. An administrator then commits three stages: **shorten** the lifetimes, **switch** the addresses and **restore** the lifetimes. After each, they export the zones, load them into the name servers, and confirm that here. Every wait counts from that confirmation. NOTES.md has the decisions and limits.

## Run it

    stet build
    ADMIN_NAME=ada ADMIN_PASSWORD='a long password' tmp/main

It listens on `HOST` and `PORT` (127.0.0.1:8080), and keeps its data in `DATA` (data/). This is a whole move, with lifetimes of a few seconds. It needs curl and jq.

```sh
api() { route=$1; shift; curl -s "127.0.0.1:8080$route" -H "Authorization: Bearer $token" "$@"; echo; }
login=$(curl -s 127.0.0.1:8080/login --json '{"name": "ada", "password": "a long password"}')
token=$(echo "$login" | jq -r .token)

# Here Ada is her own customer.
api /domains --json '{"name": "example.de", "customer": '"$(echo "$login" | jq .id)"', "records": [
  {"name": "example.de", "type": "NS", "ttl": 86400, "values": ["ns.example.net"]},
  {"name": "example.de", "type": "A", "ttl": 5, "values": ["192.0.2.1"]},
  {"name": "www.example.de", "type": "CNAME", "ttl": 3600, "values": ["example.de"]}]}'

# In real use, load each item's zone_file into every name server between these two calls.
publish() { api /zones | jq '{zones: [.items[] | {domain, serial}]}' | api /publications --json @-; }

move=$(api /moves --json '{"short_ttl": 1, "changes": [{"from": "192.0.2.1", "to": "198.51.100.1"}]}' | jq -r .id)
api /moves/$move/shorten -X POST; publish
api /moves/$move/switch -X POST              # too_early
sleep 5
api /moves/$move/switch -X POST; publish
api /moves/$move/restore -X POST; publish
sleep 1
api /addresses/192.0.2.1                     # free
api /zones/example.de
```

## Routes

| Who | Route | What it does |
|-|-|-|
| Anyone | `POST /join`, `POST /login` | Takes `{name, password}`, and returns an `id` and a `token`. `POST /logout` ends the session |
| The customer, or staff | `GET /domains`, `GET /domains/:domain/records` | Lists domains and their records |
| | `GET /domains/:domain/changes`, `…/aliases` | Lists that domain's part in each move |
| The customer | `PUT`, `DELETE /domains/:domain/records/:name/:type` | Saves `{ttl, values}`, or deletes the record |
| Operator | `POST /domains` | Registers a domain. Pass its present `serial`, so that exports go on from there |
| | `POST /moves` | Plans a move. `short_ttl` is 300 seconds unless it's given |
| | `GET /moves`, `GET /moves/:id` | Lists moves, or shows one's counts, `earliest_switch` and `earliest_retirement` |
| | `GET /moves/:id/records`, `…/aliases`, `…/addresses` | Lists its plan. A record that its customer has edited is `skipped` |
| | `GET /moves/:id/warnings` | Lists the SPF records whose mail would start to fail |
| | `GET /moves/:id/stragglers` | Lists the domains that the move is behind on |
| | `POST /moves/:id/catch-up` | Takes their records into a `planned` move. Once it's shortened, that needs an administrator |
| | `PUT /moves/:id/short-ttl` | Lowers a `planned` move's `short_ttl`. Once it's shortened, that needs an administrator too |
| | `GET /addresses/:address`, `…/records` | Shows an address's `status` and `earliest_free`, or what points to it |
| Administrator | `POST /moves/:id/shorten`, `…/switch`, `…/restore` | Commits a stage |
| | `POST /moves/:id/cancel` | Ends a move before its switch, and puts the lifetimes back. An operator may do that before the first stage |
| | `GET /zones`, `GET /zones/:domain` | Exports the zones that have unpublished changes, or any one zone file |
| | `POST /publications` | Confirms that the name servers have loaded up to 1,000 `zones` |
| | `PUT /accounts/:id/role` | Sets the `role` of any other account, from its next request: `customer`, `operator` or `administrator` |

An administrator may do all that an operator may. A list has `items` and `next`: pass that as `?from=` for the following page, and set the page's size with `?limit=`.

**Write a TXT value without a zone file's quotes.** One that begins with a double quote, after any spaces, gets 400 at a registration or a save. Quotes elsewhere are part of its text. One that was stored before this rule was added is still read, exported and carried through a move as it is. It's no SPF policy, so its addresses are neither moved nor kept `in_use` until its customer saves it without the quotes.

An address is `in_use` (a record points to it), `reserved` (a move will switch to it), `unpublished` (the name servers may still serve it), `remembered` (outside servers may still have it) or `free`. **Retire a machine only when its addresses are `free`.** The `earliest_` times suppose that each remaining step is taken as soon as it can be. They're null if no switch is ahead, or if the address is reserved or will stay in use.

## What a switch waits for

Counting from the confirmed publication, a switch waits out the lifetime of:
- each earlier version of a record that it changes, if that was longer than the shortened record's, even if the version named no old address
- each earlier version of an A or AAAA record that was replaced or deleted before the upload, named one of the move's old addresses with a lifetime over `short_ttl`, and is in a domain for which the move lists a record or an alias. That's how it waits for a deleted wildcard, or for an A record that became a CNAME. In a domain that a catch-up has taken, that catch-up counts as the upload.

The second rule doesn't cover:
- a domain for which the move lists nothing, as when it's left out or its customer only deleted the record, even if it's stored inside or around a listed one
- a record that's replaced or deleted after the upload, unless a catch-up takes its domain afterward
- a domain whose only part in the move is an alias that a catch-up found
- other types, such as a deleted SPF policy, or an alias that used to lead elsewhere
- what a domain served before it was registered
- moves that were stored before this rule was added, apart from the domains that a catch-up takes

In those cases an outside server may still use the old machine after the switch. Its address isn't `free` until every known record that named it has run out.

## Catching up

Customers go on editing while a move waits. A **straggler** is a record outside the left-out domains that names one of the move's old addresses, and that the move has skipped or doesn't list. Only a `planned` or `shortened` move has any. `GET /moves/:id/stragglers` has an item for each `domain` with some, by name:
- `records` counts them.
- `held_by` is the earliest other unfinished move that has one of them unskipped, or null.
- `ready_at` is what `earliest_switch` would be if that domain alone were taken now, or null if it's held.

`POST /moves/:id/catch-up` takes all the stragglers of each domain that isn't held, and whose `ready_at` is no later than the present `earliest_switch`. It answers with the move, and the number of records `taken`. It may be repeated until the switch, and has two optional fields:
- `switch_by`, such as `"2027-03-06T22:00:00Z"`, also takes the domains that would be ready by then. Leave some room: the waits count from the next publication, so `ready_at` and `earliest_switch` can slip until then.
- `except` names up to 1,000 stored domains whose stragglers this call leaves alone.

A taken record is planned from its latest save, whose lifetime a restore or a cancel puts back. In a `shortened` move it's shortened at once, so **publish after a catch-up**. Another edit skips it again.

Every accepted catch-up also finds the aliases and warnings afresh, the aliases only to the move's unskipped records. **An alias found this way adds no wait,** so a visitor who remembers an A record that it replaced may still reach the old machine after the switch. An alias that's dropped takes no wait away.

## Lowering the short lifetime

To spare the name servers, shorten a move to an hour at first, and go down to a minute later. `PUT /moves/:id/short-ttl` takes `{short_ttl}`, from 0 to the move's present one, and answers with the move. It may be repeated until the switch, and the stages and catch-ups that follow use the new value. It takes no stragglers, and leaves the aliases and warnings as they are.

In a `shortened` move, each unskipped record with a longer lifetime gets the new one at once, so **publish afterward**. A restore or a cancel still puts the original lifetimes back.

The time that the move has waited still counts. But the waits under "What a switch waits for" go by the new value, so the earlier short lifetime has to run out too. **To keep `earliest_switch`, lower and publish at least that long before it.** If you go down from 3600 ten minutes before the switch, that puts it back by 50 minutes.

## Moves that cross

An address can't be old in one move and new in another while both have a switch ahead, since nothing would say where its records belong. If one of an upload's old addresses is new in a `planned` or `shortened` move, or one of its new addresses is old in one, it gets 409 `crossed_moves`, with the earliest such `move`. That goes by the addresses alone, whatever is left out, and any other refusal comes first.

**To swap A and B, go through a spare address C:** move A to C, then B to A, and then C to B. Restore each move before you upload the next, and wait until an address is `free` before you give it to another machine.

Crossed moves that were stored before this rule was added go on as before. Once one has been switched, don't catch the other up, or it may take the same records and move them again.

## A move that's too large

It gets 422 `move_too_large`, with `largest`: up to ten `{domain, records}`, for the domains that have the most records in it. So does a catch-up that would make it too large, counting each record once, skipped or not. There `largest` counts the stragglers that it would have taken, and `except` is the way round.

To go ahead without some, upload it with `leave_out`, a list of up to 1,000 stored domains' names. The move shows them as `left_out`. Such a domain has no record, alias or warning in the move, and causes no wait or, within the limit below, refusal. Other domains' aliases are still followed through it, and a domain that's stored inside it isn't left out. Its records keep the old address `in_use`, and another move may take them.

Left-out records that name an old address, or lead to a moved record, still have to be read within the request's 10 seconds. So **with over about a million such aliases (counting each target), or 100 MB of such records,** an upload or a catch-up may get 422 `over_cpu` or 413 `over_memory`, until their customers delete some. Where that happens depends on the machine. When this was measured, two million CNAMEs took 3 seconds if they led straight to the host, and 7 in one chain. A chain of 1.9 million wildcards was refused.

## Warnings about mail

A move changes an SPF policy's single addresses, but never a range. So an upload warns of each stored policy in which a passing range covers an old address, while no passing `ip4:` or `ip6:` term of that policy, as it would be after the switch, covers the new one. Passing means with `+` or no qualifier, and a range covers several addresses. **The terms' order, malformed terms and all other terms are ignored,** including `a`, `mx`, `include:`, `all` and any term with `-`, `~` or `?`. So a warning may be needless, and mail may fail without one.

A policy is judged with the move's changes if the move has it unskipped, and otherwise as it's stored. So a straggler's single old address doesn't count as covering the new one until a catch-up takes it.

The list has one `{domain, name, from, to}` for each such record, with the first uploaded change that it fails, and the move shows their count as `warnings`. They're found at the upload and at each catch-up, and change no record, wait or address's status.

## What's proved and what's tested

All of this trusts the machine's clock, the administrator's confirmations, and outside servers to keep to the stated lifetimes. The proofs also trust Stet's libraries, such as the store, sign-in and the address parser. They don't promise that a request finishes: it can still panic, or be refused for needing too much time or memory.

Below, a move **holds** a record that it has planned, until the move is finished or the customer edits the record. An **old version** is what a record said before it was replaced or deleted. It's **withdrawn** when the name servers are known to have stopped serving it.

### Proved for every route
These rules are in src/rules.stet. Nearly all are also checked before each change is saved.
- An operator registers a domain, and it stays with its customer.
- After that, only the customer writes its records, or a move that has seen their latest edit. A move writes only in a stage, a catch-up or a lowering.
- Each write gives a record a new revision number, even after a delete. That's how a move notices an edit.
- Once a customer has saved or deleted a record, no move that was uploaded earlier writes it, unless a catch-up plans it afresh from what's then stored. \*
- No record is held by two moves. \*
- Only an administrator confirms a publication. The confirmed serial never goes back, and never passes the domain's.
- An old version is withdrawn only by a confirmed publication that replaces it. It's kept, with its addresses, until its lifetime has run out from then. \*
- When a record is replaced, its old version notes whether a move or the customer did that. That only the customer's use up their allowance of edits is only tested.
- An operator uploads a move, which plans each record as it is then. Its address changes never change, and nor does a record's plan until that record is edited.
- No upload makes an address old in one move and new in another that has a switch ahead. Which move the refusal names is only tested.
- A move's left-out domains never change. It has no record, alias or warning in one, and never writes one. \*
- The stages go in order, once each, and each gives every held record what the plan has for it.
- Only an administrator commits a stage, apart from canceling a planned move. That only staff may do that is only tested.
- A switch waits for each held record's old versions that had a longer lifetime than the shortened record's, until each has been withdrawn for its own lifetime. It waits likewise for the A and AAAA versions in the second rule under "What a switch waits for".
- A catch-up or a lowering needs an operator while the move is planned, or an administrator while it's shortened. Neither happens at any other stage.
- After the upload, only a catch-up takes records into a move, or changes its aliases and warnings. A taken record is planned as it is then, and brought to the move's stage.
- A move's short lifetime never goes up. Lowering it in a shortened move gives the new one to each held record that had a longer one. Those keep their values and stay held, and no other record is written.

\* These proofs suppose that the stored data is consistent, in the ways that the end of `State.rules` lists. A new store is, and every route is proved to keep it so. Nothing checks data that was changed by other means.

### Proved of the functions that decide
Each proof stops at its function. That the routes pass it the right input, and word its answer rightly, is only tested.
- **Registering.** If a domain is accepted, each record that came with it is stored.
- **Addresses.** A record points to exactly its A or AAAA values, or the single `ip4:` and `ip6:` addresses of its SPF policies. An SPF range doesn't count.
- **Retiring.** An address is found free only if no record points to it, even in a left-out domain, and every old version that did has been withdrawn for its lifetime. The other statuses, and that an address does become free, are only tested.
- **Editing.** Saving or deleting a record adds nothing to what a stored move's switch waits for. \*
- **Uploading.** If an upload is accepted, every record that points to an old address is planned, unless its domain is left out. Its new values are its old ones with the uploaded changes: none is lost or added, and every other SPF term keeps its bytes. That a valid upload is accepted, that no other record is planned, and that a moved term keeps its `/32` or `/128`, is only tested.
- **Catching up.**
  - It takes only stragglers that no other move holds, outside the excepted domains, and leaves every other record as it is. It writes none in a planned move, and a refusal changes nothing.
  - A taken record's plan differs from its latest save only by the uploaded changes.
  - The wait for replaced A and AAAA records is renewed in just the domains that it takes.
  - It never puts `earliest_switch` later than both `switch_by` and what it was. \*\*
  - That it takes every domain that it should, and all of each, is only tested. So is the list of stragglers.
- **Lowering the short lifetime.**
  - It changes no record's values, lengthens no lifetime, and doesn't change the lifetime that any record has after the move's restore or cancel.
  - It takes no record, and changes no alias or warning.
  - The time already waited still counts, and `earliest_switch` never gets earlier. It can get later, since the earlier short lifetime has to run out too. By how much is only tested. \*\*
  - A well-formed call by someone who may make it is refused only if the move is unknown or has no switch ahead, or the value is higher. A refusal changes nothing, and nor does the present value.
- **Stages.** No value changes before the switch. Restoring or canceling gives each held record the lifetime that it had when it was planned or last taken. An administrator's stage is refused only if the move is unknown, the stage is out of order, or a switch has to wait.
- **Customers.** The lists of domains, records, changes and aliases give a customer only rows of their own domains. Reading or editing someone else's domain gets the same refusal as one that doesn't exist. That nothing leaks in another way, as through a page's size or a route for staff, is only tested. One thing does show: a customer whose alias leads to another's host sees when that host is moved.

\*\* These are proved of the forecast at the moment of the call, which supposes that you publish at once. Publishing later can still put the switch back, even past `switch_by`. That a switch is accepted at the forecast time is only tested.

### Checked on every change
A role is set only by someone else, who is still stored as an administrator afterward. So there's always one. A change that broke this wouldn't be saved.

### Only tested
Besides what's named above: finding aliases and warnings, `largest`, the forecasts, zone files, the limits, races and crashes.
- src/model.tests plays random edits, moves, catch-ups, lowerings and publications for two customers, with A, AAAA, SPF and alias records and left-out domains, against a model of outside caches. It checks each plan, straggler, wait and status exactly, and compares the forecasts with what then happens.
- src/aliases.tests compares the aliases found with a plain resolver, on random records with wildcards, loops, and nested and left-out domains. It also limits the search's work, as src/domains.tests does an edit's, and the memory that left-out aliases take.
- src/mail_model.tests compares the warnings with a plain model, on random policies, uploads and catch-ups, and src/warnings.tests limits their search's work.
- src/allowance.tests compares a customer's allowance of edits with a plain ledger of their own, among random stages, catch-ups and lowerings.
- src/routes/accounts.tests makes random changes of role, and has administrators demote each other at once.
- src/access.tests tries each route as the wrong customer, and checks that one customer's replies are the same with and without another's domain or edit.
- test/largest_move.stet takes the largest moves through the built server, test/largest_catch_up.stet the largest catch-ups and lowerings, test/crowded_aliases.stet uploads one among many wildcards, test/left_out_\*.stet leave out up to 600,000 aliases, test/largest_publication.stet confirms 100,000 replaced versions at once, and test/restart_during_wait.stet stops it during a wait and starts it on the same data.
