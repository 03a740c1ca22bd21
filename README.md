# Domain Record Move Planner

An HTTP service that stages a server move across customers' domain records, and says when the old machines can be retired.

An operator uploads the address changes, and the service finds the records and aliases that they affect. An administrator then commits three stages: **shorten** the lifetimes, **switch** the addresses and **restore** the lifetimes. After each, they export the zones, load them into the name servers, and confirm that here. Every wait counts from that confirmation. NOTES.md has the decisions and limits.

## Run it

    stet build
    ADMIN_NAME=ada ADMIN_PASSWORD='a long password' tmp/main

It listens on `HOST` and `PORT` (127.0.0.1:8080), and keeps its data in `DATA` (data/). This is a whole move, with lifetimes of a few seconds. It needs curl and jq.

```sh
api() { route=$1; shift; curl -s "127.0.0.1:8080$route" -H "Authorization: Bearer $token" "$@"; echo; }
login=$(curl -s 127.0.0.1:8080/login --json '{"name": "ada", "password": "a long password"}')
token=$(echo "$login" | jq -r .token)

# Here Ada is her own customer.
api /domains --json '{"name": "example.de", "customer": '"$(echo "$login" | jq .id)"', "records": [
  {"name": "example.de", "type": "NS", "ttl": 86400, "values": ["ns.example.net"]},
  {"name": "example.de", "type": "A", "ttl": 5, "values": ["192.0.2.1"]},
  {"name": "www.example.de", "type": "CNAME", "ttl": 3600, "values": ["example.de"]}]}'

# In real use, load each item's zone_file into every name server between these two calls.
publish() { api /zones | jq '{zones: [.items[] | {domain, serial}]}' | api /publications --json @-; }

move=$(api /moves --json '{"short_ttl": 1, "changes": [{"from": "192.0.2.1", "to": "198.51.100.1"}]}' | jq -r .id)
api /moves/$move/shorten -X POST; publish
api /moves/$move/switch -X POST              # too_early
sleep 5
api /moves/$move/switch -X POST; publish
api /moves/$move/restore -X POST; publish
sleep 1
api /addresses/192.0.2.1                     # free
api /zones/example.de
```

## Routes

| Who | Route | What it does |
|-|-|-|
| Anyone | `POST /join`, `POST /login` | Takes `{name, password}`, and returns an `id` and a `token`. `POST /logout` ends the session |
| The customer, or staff | `GET /domains`, `GET /domains/:domain/records` | Lists domains and their records |
| | `GET /domains/:domain/changes`, `…/aliases` | Lists that domain's part in each move |
| The customer | `PUT`, `DELETE /domains/:domain/records/:name/:type` | Saves `{ttl, values}`, or deletes the record |
| Operator | `POST /domains` | Registers a domain. Pass its present `serial`, so that exports go on from there |
| | `POST /moves` | Plans a move. `short_ttl` is 300 seconds unless it's given |
| | `GET /moves`, `GET /moves/:id` | Lists moves, or shows one's counts, `earliest_switch` and `earliest_retirement` |
| | `GET /moves/:id/records`, `…/aliases`, `…/addresses` | Lists its plan. A record that its customer has edited is `skipped` |
| | `GET /addresses/:address`, `…/records` | Shows an address's `status` and `earliest_free`, or what points to it |
| Administrator | `POST /moves/:id/shorten`, `…/switch`, `…/restore` | Commits a stage |
| | `POST /moves/:id/cancel` | Ends a move before its switch, and puts the lifetimes back. An operator may do that before the first stage |
| | `GET /zones`, `GET /zones/:domain` | Exports the zones that have unpublished changes, or any one zone file |
| | `POST /publications` | Confirms that the name servers have loaded up to 1,000 `zones` |
| | `PUT /accounts/:id/role` | Sets the `role` of a lower account: `customer`, `operator` or `administrator` |

An administrator may do all that an operator may. A list has `items` and `next`: pass that as `?from=` for the following page, and set the page's size with `?limit=`.

An address is `in_use` (a record points to it), `reserved` (a move will switch to it), `unpublished` (the name servers may still serve it), `remembered` (outside servers may still have it) or `free`. **Retire a machine only when its addresses are `free`.** The `earliest_` times suppose that each remaining step is taken as soon as it can be. They're null if no switch is ahead, or if the address will stay in use.

## What's proved and what's tested

All of this trusts the machine's clock, the administrator's confirmations, and outside servers to keep to the stated lifetimes.

Proved:
- A switch is committed only when, for each record that it changes, every stored old version with more than the short lifetime was withdrawn at least its lifetime ago.
- An address is found free only if no record points to it, and every stored old version that did was withdrawn at least its lifetime ago. Writing a record stores the addresses that it replaces as an old version. Picking out a record's addresses, as from an SPF policy, is only tested.
- A stage leaves alone each record whose revision isn't the one that the move last saw, and gives the others what the plan has for that stage. Restoring or canceling gives them their original lifetime. That each edit gets a new revision is only tested.
- The stages go in order, and only an administrator commits one, apart from canceling an upload.

Checked at run time, before each change is saved:
- An old version is withdrawn only by a publication that covers it, and is kept until its lifetime has run out.
- Once a domain is registered, only its customer writes its records, or a move that has seen their latest edit.

Only tested: finding records and aliases, rewriting addresses, the forecasts, zone files, who can read what, races and crashes. src/model.tests plays random moves and edits against a model of outside caches, and test/largest_move.stet takes the largest moves through the built server.
