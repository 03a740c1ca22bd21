# Domain Record Move Planner

This is an HTTP service for a hosting company that's moving websites and mail to new addresses. It stores the customers' domain records, changes their addresses in stages, and says when the old machines can be retired. Customers can go on editing their records meanwhile, and a move never overwrites an edit.

The service isn't a name server. You export each domain's records as a **zone** file, and load that into your own name servers.

## How a move works

A **customer** owns domains and edits their records. An **operator** registers domains and plans moves. An **administrator** carries the moves out, and may also do all that an operator may. Operators and administrators together are the **staff**.

A **record** is all the values of one type at one name. Its **lifetime** (`ttl`) is how many seconds an outside server may remember it. A record **points to** an address if it's an A or AAAA record with that value, or an SPF mail policy that names that single address, as in `ip4:192.0.2.1`.

A **move** begins when an operator **uploads** a list of old addresses, each with its new one. The service finds the records that point to the old addresses, and the move is then `planned`. The upload may name domains to **leave out**, and the move never touches those. An administrator then commits three **stages**:
1. **Shorten** cuts the records' lifetimes down to the move's **short lifetime** (`short_ttl`). The move is then `shortened`.
2. **Switch** gives the records their new addresses, and the move is `switched`. It's refused until the earlier, longer lifetimes have run out.
3. **Restore** puts the original lifetimes back, and the move is `restored`.

Before its switch, a move can be `canceled`, which also puts the lifetimes back. A restored or canceled move is **finished**.

After each stage, the administrator **publishes**. That means exporting the zones that have changed, loading them into every name server, and confirming that here by each zone's **serial**, which goes up with every write. Every wait counts from that confirmation, since the name servers may serve the earlier records until then.

A move **holds** each record that it has planned, until it's finished or the customer edits that record. Any save or delete is an edit, even a save of the same values. A record that's edited while it's held is **skipped**: the remaining stages leave it as the customer saved it, even with an old address or a short lifetime.

## Run a whole move

Build the service and start it. It listens on `HOST` and `PORT` (127.0.0.1:8080), and keeps its data in `DATA` (data/).

    stet build
    ADMIN_NAME=ada ADMIN_PASSWORD='a long password' tmp/main

Then run this in another terminal. It moves one website, whose lifetime is only five seconds, and it needs curl and jq.

```sh
api() { route=$1; shift; curl -s "127.0.0.1:8080$route" -H "Authorization: Bearer $token" "$@"; echo; }
login=$(curl -s 127.0.0.1:8080/login --json '{"name": "ada", "password": "a long password"}')
token=$(echo "$login" | jq -r .token)

# Here Ada is her own customer.
api /domains --json '{"name": "example.de", "customer": '"$(echo "$login" | jq .id)"', "records": [
  {"name": "example.de", "type": "NS", "ttl": 86400, "values": ["ns.example.net"]},
  {"name": "example.de", "type": "A", "ttl": 5, "values": ["192.0.2.1"]},
  {"name": "www.example.de", "type": "CNAME", "ttl": 3600, "values": ["example.de"]}]}'

# In real use, load each item's zone_file into every name server between these two calls.
publish() { api /zones | jq '{zones: [.items[] | {domain, serial}]}' | api /publications --json @-; }

move=$(api /moves --json '{"short_ttl": 1, "changes": [{"from": "192.0.2.1", "to": "198.51.100.1"}]}' | jq -r .id)
api /moves/$move/shorten -X POST; publish
api /moves/$move/switch -X POST              # This is refused as too_early.
sleep 5
api /moves/$move/switch -X POST; publish
api /moves/$move/restore -X POST; publish
sleep 1
api /addresses/192.0.2.1                     # Its status is free, so its machine can be retired.
api /zones/example.de
```

The next three sections say what to look out for in a real move.

## Before you shorten

Register each domain with the records that it's serving, and pass its present `serial`, so that exports go on from there. What it served before that isn't known here. Write a TXT value without a zone file's quotes. One that begins with a double quote, after any spaces, gets 400 at a registration or a save. Quotes elsewhere are part of its text.

An upload changes no record, so you can read its plan first. Its `short_ttl` is 300 seconds unless you give one.

### Read the aliases

An **alias** is a CNAME, MX, NS or SRV record that leads to an A or AAAA record which the move holds, through any CNAMEs and wildcards. The move lists its aliases, and never shortens or changes them.

An NS record among them shows that you're moving a name server. The registry may keep its own copy of that server's address, which is called **glue** and isn't known here. You have to change any glue at the registry yourself.

### Read the warnings about mail

A move changes an SPF policy's single addresses, but never a range, such as `ip4:192.0.2.0/24`. A term of a policy **passes** mail if it has `+` or no qualifier. The move has a **warning** for each stored policy in which a passing range covers an old address, while after the switch no passing `ip4:` or `ip6:` term would cover the new one. A policy is judged with the move's changes if the move holds it, and otherwise as it's stored.

There's one `{domain, name, from, to}` for each such record, with the first uploaded change that it fails. A warning changes no record, and delays neither the switch nor the retirement.

A warning may be needless, and mail may fail without one:
- The terms' order, malformed terms and all other terms are ignored, including `a`, `mx`, `include:`, `all` and any term with `-`, `~` or `?`.
- Merging two addresses can make a policy reject its own mail, with no warning, if it rejected one and passed the other. If both addresses in `-ip4:192.0.2.2 ip4:192.0.2.1` move to the same new one, the first term rejects it.

### If the upload is refused

It gets 409 `overlap` if another move holds one of its records. Finish that move first.

It gets 422 `move_too_large` if it has over 10,000 records, or about 2 MB of them. The reply's `largest` has up to ten `{domain, records}`, for the domains that have the most records in it. To go ahead without some, pass `leave_out`, a list of up to 1,000 stored domains' names, which the move shows as `left_out`. Such a domain has no record, alias or warning in the move, and causes no wait or, within the limit below, refusal. Other domains' aliases are still followed through it, and a domain that's stored inside it isn't left out. Its records go on pointing to the old address, and another move may plan them.

Left-out records that point to an old address, or lead to a moved record, still have to be read within the request's 10 seconds. So with over about a million such aliases (counting each target), or 100 MB of such records, it may get 422 `over_cpu` or 413 `over_memory`, until their customers delete some. Where that happens depends on the machine. When this was measured, two million CNAMEs took 3 seconds if they led straight to the moved record, and 7 in one chain. A chain of 1.9 million wildcards was refused.

It gets 409 `crossed_moves` if it would **cross** a planned or shortened move, which means that an address is old in one and new in the other. Nothing would then say where that address's records belong. The reply names the earliest such `move`. This goes by the addresses alone, whatever is left out, and any other refusal comes first. To swap A and B, go through a spare address C: move A to C, then B to A, and then C to B. Restore each move before you upload the next, and don't give an address to another machine until its old one could be retired.

## Before you switch

A move's `earliest_switch` says when its wait will be over, if you take each remaining step as soon as you can. It's null once no switch is ahead.

### Catch up with customers' edits

A **straggler** is a record outside the left-out domains that points to one of the move's old addresses, and that the move doesn't hold, because it's skipped or new. Only a planned or shortened move has any. A **catch-up** brings stragglers into the move, or **takes** them. A taken record is planned from its latest save, whose lifetime a restore or a cancel puts back. Another edit skips it again.

`GET /moves/:id/stragglers` has an item for each `domain` that has some, in order of name:
- `records` counts them.
- `held_by` is the earliest other move that holds one of them, or null. If there is one, the domain is **blocked**.
- `ready_at` is what `earliest_switch` would be if that domain alone were taken now, or null if it's blocked.

`POST /moves/:id/catch-up` takes all the stragglers of each domain that isn't blocked, and whose `ready_at` is no later than the present `earliest_switch`. It answers with the move, and the number of records `taken`. It may be repeated until the switch, and has two optional fields:
- `switch_by`, such as `"2027-03-06T22:00:00Z"`, also takes the domains that would be ready by then. Leave some room: the waits count from the next publication, so `ready_at` and `earliest_switch` can slip until then.
- `except` names up to 1,000 stored domains whose stragglers this call leaves alone.

In a shortened move, a taken record is shortened at once, so publish after a catch-up. Every accepted catch-up also finds the move's aliases and warnings afresh.

A catch-up has the same limits as an upload, on the move's size and on what's left out. Each of the move's records counts once, whether or not it's skipped. If it gets `move_too_large`, then `largest` counts the stragglers that it would have taken, and `except` is the way round.

### Lower the short lifetime

To spare the name servers, you can shorten a move to an hour at first, and go down to a minute later. Such a **lowering** is `PUT /moves/:id/short-ttl` with `{short_ttl}`, from 0 to the move's present one, and it answers with the move. It may be repeated until the switch, and the stages and catch-ups that follow use the new value. It takes no stragglers, and leaves the aliases and warnings as they are.

In a shortened move, each held record with a longer lifetime gets the new one at once, so publish afterward. A restore or a cancel still puts the original lifetimes back.

The time that the move has waited still counts, but the earlier short lifetime now has to run out too. To keep `earliest_switch`, lower and publish at least that long before it. A later lowering is accepted, and delays the switch. If you go down from 3600 ten minutes before the switch, that puts it back by 50 minutes.

### What the switch waits for

An **old version** is what a record said before it was replaced or deleted. It's **withdrawn** when a publication without it is confirmed, and it has **run out** once its lifetime has passed from then. A switch gets 409 `too_early` until two kinds of old version have run out:
1. It waits for each old version of a held record that had a longer lifetime than the shortened record has, even if that version pointed to no old address.
2. It waits for each old version of an A or AAAA record that was replaced or deleted before the upload, pointed to an old address with a lifetime over `short_ttl`, and is in a domain where the upload found a record or an alias. That's how it waits for a deleted wildcard, or for an A record that became a CNAME. In a domain that a catch-up has taken, that catch-up counts as the upload. If a catch-up drops an alias, the wait stays.

The second kind leaves some gaps, in which an outside server may still use the old machine after the switch. The switch doesn't wait for:
- a domain in which the move found nothing, as when it's left out or its customer only deleted the record, even if it's stored inside or around one that's in the move
- a record that's replaced or deleted after the upload, unless a catch-up takes its domain afterward
- a domain whose only part in the move is an alias that a catch-up found, even if that alias replaced an A record
- other types, such as a deleted SPF policy, or an alias that used to lead elsewhere
- what a domain served before it was registered

The retirement does wait for every known record that pointed to the old address.

## After the switch

`GET /addresses/:address` gives an address's `status`:

| Status | What it means |
|-|-|
| `in_use` | A record points to it, even a skipped one or one in a left-out domain. |
| `reserved` | A move is going to switch to it. |
| `unpublished` | The name servers may still serve a record that pointed to it. |
| `remembered` | Outside servers may still remember such a record. |
| `free` | None of those is so. |

Retire a machine only when all its addresses are `free`, and mind what that doesn't show:
- If it's a name server, any glue has to be changed, and run out, before you retire it, even if its address is `free`.
- An address that no stored record has ever pointed to is `free`, even a mistyped one.
- A free address is `in_use` again if a customer points a record to it.

An address's `earliest_free` says when it can be free, and a move's `earliest_retirement` when all its old addresses can. They suppose that you take each remaining step as soon as you can. They're null if an address is reserved or will stay in use, as it does until a customer or a further move changes the last record that points to it.

A switched move can't be canceled. To go back, restore it and upload the opposite changes. Those also move any record that had the new address all along, and can't separate addresses that were merged.

## Routes

| Who | Route | What it does |
|-|-|-|
| Anyone | `POST /join`, `POST /login` | Takes `{name, password}`, and returns an `id` and a `token`. `POST /logout` ends the session |
| The customer, or staff | `GET /domains`, `GET /domains/:domain/records` | Lists domains and their records |
| | `GET /domains/:domain/changes`, `…/aliases` | Lists that domain's part in each move |
| The customer | `PUT`, `DELETE /domains/:domain/records/:name/:type` | Saves `{ttl, values}`, or deletes the record |
| Operator | `POST /domains` | Registers a domain for a customer |
| | `POST /moves` | Uploads a move |
| | `GET /moves`, `GET /moves/:id` | Lists moves, or shows one's counts, `earliest_switch` and `earliest_retirement` |
| | `GET /moves/:id/records`, `…/aliases`, `…/addresses` | Lists its plan, and says which records are `skipped` |
| | `GET /moves/:id/warnings` | Lists the SPF records whose mail would start to fail |
| | `GET /moves/:id/stragglers` | Lists the domains that have stragglers |
| | `POST /moves/:id/catch-up` | Takes their records into a `planned` move. Once it's shortened, that needs an administrator |
| | `PUT /moves/:id/short-ttl` | Lowers a `planned` move's `short_ttl`. Once it's shortened, that needs an administrator too |
| | `GET /addresses/:address`, `…/records` | Shows an address's `status` and `earliest_free`, or what points to it |
| Administrator | `POST /moves/:id/shorten`, `…/switch`, `…/restore` | Commits a stage |
| | `POST /moves/:id/cancel` | Ends a move before its switch, and puts the lifetimes back. An operator may do that before the first stage |
| | `GET /zones`, `GET /zones/:domain` | Exports the zones that have unpublished changes, or any one zone file |
| | `POST /publications` | Confirms that the name servers have loaded up to 1,000 `zones`. If one is refused, none is confirmed |
| | `PUT /accounts/:id/role` | Sets the `role` of any other account, from its next request: `customer`, `operator` or `administrator` |

A list has `items` and `next`. Pass that as `?from=` for the following page, and set the page's size, from 1 to 1,000, with `?limit=`.

## What's proved

`stet prove` shows that the following holds for every input. It trusts the machine's clock, the administrator's confirmations, and outside servers to keep to the stated lifetimes. It also trusts Stet's libraries, such as the store, sign-in and the address parser. It doesn't promise that a request finishes, since one can still panic, or be refused for needing too much time or memory.

### Of every route

These rules are in src/rules.stet, and the switch's is in src/waits.stet. Nearly all are also checked before each change is saved.
- An operator registers a domain, and it stays with its customer.
- After that, only the customer writes its records, or a move that has seen their latest edit. A move writes only in a stage, a catch-up or a lowering.
- Each write gives a record a new revision number, even after a delete. That's how a move notices an edit.
- Only an administrator confirms a publication. The confirmed serial never goes back, and never passes the domain's.
- A replaced record is kept as an old version, which notes whether a move or the customer replaced it.
- An operator uploads a move, which plans each record as it is then. Its address changes never change, and nor does a record's plan until that record is edited.
- No upload crosses a planned or shortened move.
- The stages go in order, once each, and each gives every held record what the plan has for it.
- Only an administrator commits a stage, or cancels a shortened move.
- A switch waits until both kinds of old version under "What the switch waits for" have run out.
- A catch-up or a lowering needs an operator while the move is planned, or an administrator while it's shortened. Neither happens at any other stage.
- After the upload, only a catch-up takes records into a move, or changes its aliases and warnings. A taken record is planned as it is then, and brought to the move's stage.
- A move's short lifetime never goes up. Lowering it in a shortened move gives the new one to each held record that had a longer one. Those keep their values and stay held, and no other record is written.

The next four also suppose that the stored data is consistent, in the ways that the end of `State.rules` lists. A new store is, and every route is proved to keep it so. Nothing checks data that was changed by other means.
- Once a customer has saved or deleted a record, no move that was uploaded earlier writes it, unless a catch-up plans it afresh from what's then stored.
- No record is held by two moves.
- An old version is withdrawn only by a confirmed publication that replaces it. It's kept, with its addresses, until it has run out.
- A move's left-out domains never change. It has no record, alias or warning in one, and never writes one.

### Of the functions that decide

Each of these proofs covers one function, and not the route that calls it.
- If a registration is accepted, each record that came with it is stored.
- A record points to exactly its A or AAAA values, or the single `ip4:` and `ip6:` addresses of its SPF policies.
- An address is found free only if no record points to it, even in a left-out domain, and every old version that did has run out.
- Saving or deleting a record adds nothing to what a stored move's switch waits for. This too supposes that the stored data is consistent.
- If an upload is accepted, every record that points to an old address is planned, unless its domain is left out. Its new values are its old ones with the uploaded changes: none is lost or added, and every other SPF term keeps its bytes.
- No stage changes a value before the switch. Restoring or canceling gives each held record the lifetime that it had when it was planned or last taken. An administrator's stage is refused only if the move is unknown, the stage is out of order, or a switch has to wait.
- A catch-up takes only stragglers that no other move holds, outside the domains in `except`, and leaves every other record as it is. It writes none in a planned move, and a refusal changes nothing. A taken record's plan differs from its latest save only by the uploaded changes. The wait for replaced A and AAAA records is renewed in just the domains that it takes.
- A lowering changes no record's values, lengthens no lifetime, and doesn't change the lifetime that any record has after the move's restore or cancel. It takes no record, and changes no alias or warning. A well-formed call by someone who may make it is refused only if the move is unknown or has no switch ahead, or the value is higher. A refusal changes nothing, and nor does the present value.
- A catch-up never puts `earliest_switch` later than both `switch_by` and what it was. A lowering never makes it earlier, and the time already waited still counts. Both are proved of that time as it's worked out at the call, which supposes that you publish at once. Publishing later can still put the switch back, even past `switch_by`.
- The lists of domains, records, changes and aliases give a customer only rows of their own domains. Reading or editing someone else's domain gets the same refusal as one that doesn't exist.

## What's only tested

`stet test --scripts` runs the tests. They cover the following, which nothing proves:
- The routes pass those functions the right input, and word their answers rightly.
- A role is set only by someone else, who is still an administrator afterward, so there's always one. This is also checked before each change is saved.
- Only staff cancel a planned move.
- A valid upload is accepted, and plans no record that it needn't. A moved SPF term keeps its `/32` or `/128`.
- A move finds the right aliases and warnings. A refusal names the right `move`, or the right domains in `largest`.
- The list of stragglers is right, and a catch-up takes every domain that it should, and all of each.
- The `earliest_` times are right, so a switch is accepted at `earliest_switch`, and a lowering delays it no more than it has to.
- An address does become free, and has the right status until then.
- Only a customer's own edits count toward the limit on edits that NOTES.md gives.
- Nothing leaks between customers in another way, as through a page's size or a route for staff. One thing does show: a customer whose alias leads to another's record sees when that record is moved.
- The zone files are right, the limits hold, and neither a race nor a crash loses an edit or saves half a change.

Besides the tests of each route, these do most of that work:
- src/model.tests plays random edits, moves, catch-ups, lowerings and publications for two customers, against a model of what outside servers remember. It checks each plan, straggler, wait and status exactly, and compares the `earliest_` times with what then happens.
- src/aliases.tests compares the aliases found with a plain resolver, on random records with wildcards, loops, and nested and left-out domains. It also limits the search's work, as src/domains.tests does an edit's, and the memory that left-out aliases take.
- src/mail_model.tests compares the warnings with a plain model, on random policies, uploads and catch-ups, and src/warnings.tests limits their search's work.
- src/allowance.tests compares the limit on a customer's edits with a plain ledger of their own, among random stages, catch-ups and lowerings.
- src/main.tests has callers act at the same time, and makes the server fail during a change. src/routes/accounts.tests makes random changes of role, and has administrators demote each other at once.
- src/access.tests tries each route as the wrong customer, and checks that one customer's replies are the same with and without another's domain or edit.
- The scripts in test/ take the largest moves, catch-ups, lowerings and publications through the built server. They also upload a move among many wildcards, leave out up to 600,000 aliases, and restart the server during a wait.

## Data from an earlier release

Such data still opens, but it may hold four things that today's release wouldn't store:
- A TXT value may begin with a quote. It's still read, exported and carried through a move as it is. It's no SPF policy, so its addresses are neither moved nor kept `in_use` until its customer saves it without the quotes.
- A move may be from before the switch waited for the second kind of old version. It waits for those only in the domains that a catch-up takes.
- Two moves may cross, and both can go on. Once one has been switched, don't catch the other up, or it may take the same records and move them again.
- An old version may not say that a move replaced it. It then counts toward the limit on its customer's edits, until it has run out.
