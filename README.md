# Domain Record Move Planner

An HTTP service that stages a server move across customers' domain records, and says when the old machines can be retired.

An operator uploads the address changes, and the service finds the records and aliases that they affect. An administrator then commits three stages: **shorten** the lifetimes, **switch** the addresses and **restore** the lifetimes. After each, they export the zones, load them into the name servers, and confirm that here. Every wait counts from that confirmation. NOTES.md has the decisions and limits.

## Run it

    stet build
    ADMIN_NAME=ada ADMIN_PASSWORD='a long password' tmp/main

It listens on `HOST` and `PORT` (127.0.0.1:8080), and keeps its data in `DATA` (data/). This is a whole move, with lifetimes of a few seconds. It needs curl and jq.

```sh
api() { route=$1; shift; curl -s "127.0.0.1:8080$route" -H "Authorization: Bearer $token" "$@"; echo; }
login=$(curl -s 127.0.0.1:8080/login --json '{"name": "ada", "password": "a long password"}')
token=$(echo "$login" | jq -r .token)

# Here Ada is her own customer.
api /domains --json '{"name": "example.de", "customer": '"$(echo "$login" | jq .id)"', "records": [
  {"name": "example.de", "type": "NS", "ttl": 86400, "values": ["ns.example.net"]},
  {"name": "example.de", "type": "A", "ttl": 5, "values": ["192.0.2.1"]},
  {"name": "www.example.de", "type": "CNAME", "ttl": 3600, "values": ["example.de"]}]}'

# In real use, load each item's zone_file into every name server between these two calls.
publish() { api /zones | jq '{zones: [.items[] | {domain, serial}]}' | api /publications --json @-; }

move=$(api /moves --json '{"short_ttl": 1, "changes": [{"from": "192.0.2.1", "to": "198.51.100.1"}]}' | jq -r .id)
api /moves/$move/shorten -X POST; publish
api /moves/$move/switch -X POST              # too_early
sleep 5
api /moves/$move/switch -X POST; publish
api /moves/$move/restore -X POST; publish
sleep 1
api /addresses/192.0.2.1                     # free
api /zones/example.de
```

## Routes

| Who | Route | What it does |
|-|-|-|
| Anyone | `POST /join`, `POST /login` | Takes `{name, password}`, and returns an `id` and a `token`. `POST /logout` ends the session |
| The customer, or staff | `GET /domains`, `GET /domains/:domain/records` | Lists domains and their records |
| | `GET /domains/:domain/changes`, `…/aliases` | Lists that domain's part in each move |
| The customer | `PUT`, `DELETE /domains/:domain/records/:name/:type` | Saves `{ttl, values}`, or deletes the record |
| Operator | `POST /domains` | Registers a domain. Pass its present `serial`, so that exports go on from there |
| | `POST /moves` | Plans a move. `short_ttl` is 300 seconds unless it's given |
| | `GET /moves`, `GET /moves/:id` | Lists moves, or shows one's counts, `earliest_switch` and `earliest_retirement` |
| | `GET /moves/:id/records`, `…/aliases`, `…/addresses` | Lists its plan. A record that its customer has edited is `skipped` |
| | `GET /moves/:id/warnings` | Lists the SPF records whose mail would start to fail |
| | `GET /moves/:id/stragglers` | Lists the domains that the move is behind on |
| | `POST /moves/:id/catch-up` | Takes their records into a `planned` move. Once it's shortened, that needs an administrator |
| | `PUT /moves/:id/short-ttl` | Lowers a `planned` move's `short_ttl`. Once it's shortened, that needs an administrator too |
| | `GET /addresses/:address`, `…/records` | Shows an address's `status` and `earliest_free`, or what points to it |
| Administrator | `POST /moves/:id/shorten`, `…/switch`, `…/restore` | Commits a stage |
| | `POST /moves/:id/cancel` | Ends a move before its switch, and puts the lifetimes back. An operator may do that before the first stage |
| | `GET /zones`, `GET /zones/:domain` | Exports the zones that have unpublished changes, or any one zone file |
| | `POST /publications` | Confirms that the name servers have loaded up to 1,000 `zones` |
| | `PUT /accounts/:id/role` | Sets the `role` of any other account, from its next request: `customer`, `operator` or `administrator` |

An administrator may do all that an operator may. A list has `items` and `next`: pass that as `?from=` for the following page, and set the page's size with `?limit=`.

An address is `in_use` (a record points to it), `reserved` (a move will switch to it), `unpublished` (the name servers may still serve it), `remembered` (outside servers may still have it) or `free`. **Retire a machine only when its addresses are `free`.** The `earliest_` times suppose that each remaining step is taken as soon as it can be. They're null if no switch is ahead, or if the address is reserved or will stay in use.

## What a switch waits for

Counting from the confirmed publication, a switch waits out the lifetime of:
- each earlier version of a record that it changes, if that was longer than the shortened record's, even if the version named no old address
- each earlier version of an A or AAAA record that was replaced or deleted before the upload, named one of the move's old addresses with a lifetime over `short_ttl`, and is in a domain for which the move lists a record or an alias. That's how it waits for a deleted wildcard, or for an A record that became a CNAME. In a domain that a catch-up has taken, that catch-up counts as the upload.

The second rule doesn't cover:
- a domain for which the move lists nothing, as when it's left out or its customer only deleted the record, even if it's stored inside or around a listed one
- a record that's replaced or deleted after the upload, unless a catch-up takes its domain afterward
- a domain whose only part in the move is an alias that a catch-up found
- other types, such as a deleted SPF policy, or an alias that used to lead elsewhere
- what a domain served before it was registered
- moves that were stored before this rule was added, apart from the domains that a catch-up takes

In those cases an outside server may still use the old machine after the switch. Its address isn't `free` until every known record that named it has run out.

## Catching up

Customers go on editing while a move waits. A **straggler** is a record outside the left-out domains that names one of the move's old addresses, and that the move has skipped or doesn't list. Only a `planned` or `shortened` move has any. `GET /moves/:id/stragglers` has an item for each `domain` with some, by name:
- `records` counts them.
- `held_by` is the earliest other unfinished move that has one of them unskipped, or null.
- `ready_at` is what `earliest_switch` would be if that domain alone were taken now, or null if it's held.

`POST /moves/:id/catch-up` takes all the stragglers of each domain that isn't held, and whose `ready_at` is no later than the present `earliest_switch`. It answers with the move, and the number of records `taken`. It may be repeated until the switch, and has two optional fields:
- `switch_by`, such as `"2027-03-06T22:00:00Z"`, also takes the domains that would be ready by then. Leave some room: the waits count from the next publication, so `ready_at` and `earliest_switch` can slip until then.
- `except` names up to 1,000 stored domains whose stragglers this call leaves alone.

A taken record is planned from its latest save, whose lifetime a restore or a cancel puts back. In a `shortened` move it's shortened at once, so **publish after a catch-up**. Another edit skips it again.

Every accepted catch-up also finds the aliases and warnings afresh, the aliases only to the move's unskipped records. **An alias found this way adds no wait,** so a visitor who remembers an A record that it replaced may still reach the old machine after the switch. An alias that's dropped takes no wait away.

## Lowering the short lifetime

To spare the name servers, shorten a move to an hour at first, and go down to a minute later. `PUT /moves/:id/short-ttl` takes `{short_ttl}`, from 0 to the move's present one, and answers with the move. It may be repeated until the switch, and the stages and catch-ups that follow use the new value. It takes no stragglers, and leaves the aliases and warnings as they are.

In a `shortened` move, each unskipped record with a longer lifetime gets the new one at once, so **publish afterward**. A restore or a cancel still puts the original lifetimes back.

The time that the move has waited still counts. But the waits under "What a switch waits for" go by the new value, so the earlier short lifetime has to run out too. **To keep `earliest_switch`, lower and publish at least that long before it.** If you go down from 3600 ten minutes before the switch, that puts it back by 50 minutes.

## A move that's too large

It gets 422 `move_too_large`, with `largest`: up to ten `{domain, records}`, for the domains that have the most records in it. So does a catch-up that would make it too large, counting each record once, skipped or not. There `largest` counts the stragglers that it would have taken, and `except` is the way round.

To go ahead without some, upload it with `leave_out`, a list of up to 1,000 stored domains' names. The move shows them as `left_out`. Such a domain has no record, alias or warning in the move, and causes no refusal or wait. Other domains' aliases are still followed through it, and a domain that's stored inside it isn't left out. Its records keep the old address `in_use`, and another move may take them.

## Warnings about mail

A move changes an SPF policy's single addresses, but never a range. So an upload warns of each stored policy in which a passing range covers an old address, while no passing `ip4:` or `ip6:` term of that policy, as it would be after the switch, covers the new one. Passing means with `+` or no qualifier, and a range covers several addresses. **The terms' order, malformed terms and all other terms are ignored,** including `a`, `mx`, `include:`, `all` and any term with `-`, `~` or `?`. So a warning may be needless, and mail may fail without one.

The list has one `{domain, name, from, to}` for each such record, with the first uploaded change that it fails, and the move shows their count as `warnings`. They're found at the upload and at each catch-up, and change no record, wait or address's status.

## What's proved and what's tested

All of this trusts the machine's clock, the administrator's confirmations, and outside servers to keep to the stated lifetimes. The proofs also trust Stet's libraries, such as the store, sign-in and the address parser, and say nothing of a request that panics.

### Proved for every route
These rules are in src/rules.stet. They're also checked before each change is saved.
- An operator registers a domain, and it stays with its customer. After that only the customer writes its records, or a move that has seen their latest edit and is committing a stage, lowering its short lifetime or taking the record in a catch-up.
- Each write gives a record a new revision, also after a delete.
- Only an administrator confirms a publication. The confirmed serial never goes back, and never passes the domain's.
- Each replaced or deleted record is kept as an old version, with its addresses and lifetime. That's withdrawn only by a publication that covers it, and kept until its lifetime has run out from then. \*
- An operator uploads a move, which starts from records as they are and that no other open move has. Its address changes then stay as they were uploaded, and so does each record's plan until that record is edited.
- A move's short lifetime never goes up. It's lowered only by an operator while it's planned or an administrator while it's shortened, and never along with a stage. In a shortened move, each unedited record with a longer lifetime then gets the new one, keeps its values and stays unskipped. The move writes no other record.
- After its upload, a move takes a new or edited record, or changes its aliases and warnings, only as a catch-up may: for an operator while it's planned or an administrator while it's shortened, and never along with a stage. A taken record starts as it is, is in no other open move, and is brought to the move's stage.
- No record is unskipped in two unfinished moves. This one is proved, but not checked again. \*
- The stages go in order, once each. Only an administrator commits one, apart from canceling an upload. Each gives every unedited record what the plan has for it.
- A switch is committed only when, for each record that it changes, every old version with a longer lifetime than the shortened record's was withdrawn at least its own lifetime ago. So was every A or AAAA version that the second rule under "What a switch waits for" names.
- A move's left-out domains stay as they were at the upload. It has no record, alias or warning in a left-out domain, and never writes one. \*

From those it follows, and is proved too, that once a customer has saved or deleted a record, no move that was uploaded earlier writes it again, unless a catch-up has planned it from what's then stored. \*

\* These proofs suppose that no stored revision or serial is ahead of its domain's, that no revision is both a record's and its old version's, that planned records and left-out domains belong to stored moves, that no move already has a record in a domain that it left out, and that no record is already unskipped in two unfinished moves. A new store is like that and every route is proved to keep it so, but nothing checks data that was changed by other means.

### Proved of the functions that decide
Each proof stops at its function. That the routes pass it the right input, and word its answer rightly, is only tested.
- **Registering.** If a domain is accepted, each record that came with it is stored.
- **Addresses.** A record's addresses are exactly its A or AAAA values, or the single `ip4:` and `ip6:` terms of its SPF policies. The claim has its own statement of the SPF grammar, apart from the code.
- **Retiring.** An address is found free only if no record points to it, even in a left-out domain, and every old version that did was withdrawn at least its lifetime ago. The other statuses, and that an address does become free, are only tested.
- **Editing.** Saving or deleting a record adds nothing to what a stored move's switch waits for. \*
- **Uploading.** If an upload is accepted, every record that points to an old address is planned, unless its domain is left out. Its new values are its old ones with the uploaded changes: none is lost or added, and every other SPF term keeps its bytes. That a valid upload is accepted, that no other record is planned, and that a moved term keeps its `/32` or `/128`, is only tested.
- **Catching up.** A catch-up takes only stragglers that no other move has, outside the excepted domains, and leaves every other record as it is. It writes none in a planned move. A taken record's plan differs from its latest save only by the uploaded changes. The wait for replaced A and AAAA records is renewed in just the domains that it takes. It never puts the move's earliest switch later than both `switch_by` and what it was, and a refusal changes nothing. That it takes every domain that it should, and all of each, is only tested, as are the list of stragglers and the forecast's cache.
- **Lowering the short lifetime.** It changes no record's values, lengthens no lifetime, and doesn't change the lifetime that any record has after the move's restore or cancel. It leaves each old version as it was, so no wait starts over, and it never brings the earliest switch forward. It takes no record, and changes no alias or warning. A well-formed call by someone who may make it is refused only if the move is unknown or has no switch ahead, or the value is higher. A refusal changes nothing, and nor does the present value. How much it may delay the switch is only tested.
- **Stages.** No value changes before the switch, and restoring or canceling gives each unedited record its original lifetime. An administrator's stage is refused only if the move is unknown, the stage is out of order, or a switch has to wait. That the wait ends on time is only tested.
- **Customers.** The lists of domains, records, changes and aliases give a customer only rows of their own domains. Reading or editing someone else's domain gets the same refusal as one that doesn't exist. That nothing leaks in another way, as through a page's size or a route for staff, is only tested. One thing does show: a customer whose alias leads to another's host sees when that host is moved.

### Checked on every change
A role is set only by someone else, who is still stored as an administrator afterward. So there's always one. A change that broke this wouldn't be saved.

### Only tested
Besides what's named above: finding aliases and warnings, `largest`, the forecasts, zone files, the limits, races and crashes.
- src/model.tests plays random edits, moves, catch-ups, lowerings and publications for two customers, with A, AAAA, SPF and alias records and left-out domains, against a model of outside caches. It checks each plan, straggler, wait and status exactly, and compares the forecasts with what then happens.
- src/aliases.tests compares the aliases found with a plain resolver, on random records with wildcards, loops and nested domains. It also limits the search's work, as src/domains.tests does an edit's.
- src/mail_model.tests compares the warnings with a plain model, on random policies and uploads, and src/warnings.tests limits their search's work.
- src/routes/accounts.tests makes random changes of role, and has administrators demote each other at once.
- src/access.tests tries each route as the wrong customer, and checks that one customer's replies are the same with and without another's domain or edit.
- test/largest_move.stet takes the largest moves through the built server, test/largest_catch_up.stet the largest catch-ups and lowerings, test/crowded_aliases.stet uploads one among many wildcards, test/largest_publication.stet confirms 100,000 replaced versions at once, and test/restart_during_wait.stet stops it during a wait and starts it on the same data.
