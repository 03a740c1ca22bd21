// Exporting zone files, and confirming that the name servers have loaded them.
import error
import json { Json }
import server/http { Request, Response, Staff }
import server/verbs { Verbs }
import ../access
import ../domains
import ../names { Name }
import ../state { database, only_confirms }
import ../zone_file { export_zone }
import ./views { Listing, Paging, listing }

pub fn add_routes(edit router: http.Router<Text>) {
  router.read("GET /zones", list_unpublished)
  router.read("GET /zones/:domain", show_zone)

  // A publication can need more than the usual 256 MiB, as test/largest_publication.stet's does.
  router.with(http.Options { max_body: 500_000, cpu: 10s, memory: 512 << 20 }, group => {
    group.write("POST /publications", confirm_published)
  })
}

data ZoneView is Json { domain: Name, serial: Int, zone_file: Text }

fn list_unpublished(caller: Staff<Text>, request: Request, paging: Paging) -> Listing<ZoneView> {
  access.require_administrator(caller)
  database.read(request, state => {
    rows = state.domains.all_by(it => it.unpublished)
    listing(rows.page(paging.from, paging.limit, (name, domain) => {
      ZoneView { domain: name, serial: domain.serial, zone_file: export_zone(state, name) }
    }))
  })
}

fn show_zone(caller: Staff<Text>, request: Request, domain: Str) -> Response {
  access.require_administrator(caller)
  http.text(200, database.read(request, state => {
    export_zone(state, error.found(state.registered_name(domain)))
  }))
}

data LoadedZone { domain: Text, serial: Int }
type LoadedZones = List<LoadedZone> where it.size <= 1_000
data Publication is Json { zones: LoadedZones }

fn confirm_published(caller: Staff<Text>, request: Request, publication: Publication) -> Response {
  // A request that repeats an idempotency key doesn't run the change, so only this check covers it.
  access.require_administrator(caller)
  database.write(request, caller, (state, tx) => {
    // The proof that only an administrator confirms a publication needs this one.
    access.require_administrator_in(tx)
    spec before = state
    for index, zone in publication.zones {
      invariant only_confirms(before, state, tx.now)

      {
        name = error.found(state.registered_name(zone.domain))
        domains.confirm_published(edit state, name, zone.serial, tx.now)
      } catch e {
        fail error.with_field(e, "zones[{index}]")
      }
    }

    http.empty(204)
  })
}
