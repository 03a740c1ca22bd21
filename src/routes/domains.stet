// Registering customers' domains, and reading and editing their records.
import error
import json { Json }
import server/http { Request, Response, SignedIn, Staff }
import server/verbs { Verbs }
import ../access
import ../domains
import ../names { Name }
import ../records { Kind, RecordSet, Ttl }
import ../state { database, Domain, RecordKey }
import ./views { Listing, Paging, RecordView, listing }

pub fn add_routes(edit router: http.Router<Text>) {
  router.with(http.Options { max_body: 2_000_000, cpu: 10s }, group => {
    group.write("POST /domains", register)
  })

  router.read("GET /domains", list_domains)
  router.read("GET /domains/:domain/records", list_records)
  router.write("PUT /domains/:domain/records/:name/:kind", put_record)
  router.write("DELETE /domains/:domain/records/:name/:kind", delete_record)
}

data DomainView is Json { name: Name, customer: Text, serial: Int }

fn DomainView.new(name: Name, domain: Domain) -> DomainView {
  DomainView { name, customer: domain.owner, serial: domain.serial }
}

fn read_key(domain: Name, name: Str, kind: Str) -> RecordKey {
  full_name = error.check_field("name", Name.read(name), "must be a domain name in ASCII")
  error.check(full_name.is_within(domain), "a record's name has to end with its domain")
  known_kind =
    error.check_field("type", Kind.read(kind), "must be A, AAAA, CNAME, MX, NS, SRV, TXT or CAA")
  RecordKey(domain, full_name, known_kind)
}

data FirstRecord { name: Text, type: Text, ttl: Ttl, values: List<Text> }
data NewDomain is Json { name: Text, customer: Text, serial: u32 = 0, records: List<FirstRecord> }

fn read_first_records(domain: Name, records: [FirstRecord]) -> Map<RecordKey, RecordSet> {
  var sets = Map<RecordKey, RecordSet>()
  for index, record in records {
    {
      key = read_key(domain, record.name, record.type)
      error.check(not sets.has(key), "list all the values of one name and type together")
      sets[key] = RecordSet.read(key.kind(), record.ttl, record.values)
    } catch e {
      fail error.with_field(e, "records[{index}]")
    }
  }

  error.check(sets.has(RecordKey.of_name_servers(domain)), "a domain needs its NS record")
  sets
}

fn register(caller: Staff<Text>, request: Request, new: NewDomain) -> Response {
  name = error.check_field("name", Name.read_host(new.name), "must be a domain name in ASCII")
  sets = read_first_records(name, new.records)
  database.write(request, caller, (state, tx) => {
    _ = error.check_field("customer", tx.members.get(new.customer), "must be an account's id")
    if state.domains.has(name) {
      fail error.conflict("that domain is already registered", code: "domain_taken")
    }

    state.domains.insert(name, Domain { owner: new.customer, serial: new.serial })
    domains.put_first_records(edit state, name, sets, tx.now)
    http.json_of(201, DomainView(name, state.domain(name)))
  })
}

fn list_domains(caller: SignedIn<Text>, request: Request, paging: Paging) -> Listing<DomainView> {
  database.read(request, state => {
    page = access.visible_domains(state, caller, paging.from, paging.limit)
    Listing { items: page.items.map(((name, domain)) => DomainView(name, domain)), next: page.next }
  })
}

fn list_records(
  caller: SignedIn<Text>,
  request: Request,
  domain: Str,
  paging: Paging,
) -> Listing<RecordView> {
  database.read(request, state => {
    page = access.visible_records(state, caller, domain, paging.from, paging.limit)
    Listing {
      items: page.items.map(((key, record)) => RecordView(key, record.set)),
      next: page.next,
    }
  })
}

data NewValues is Json { ttl: Ttl, values: List<Text> }

fn put_record(
  caller: SignedIn<Text>,
  request: Request,
  domain: Str,
  name: Str,
  kind: Str,
  new: NewValues,
) -> Response {
  database.write(request, caller, (state, tx) => {
    key = read_key(access.own_domain(state, tx, domain), name, kind)
    set = RecordSet.read(key.kind(), new.ttl, new.values)
    domains.put_record(edit state, key, set, tx.now)
    http.json_of(200, RecordView(key, set))
  })
}

fn delete_record(
  caller: SignedIn<Text>,
  request: Request,
  domain: Str,
  name: Str,
  kind: Str,
) -> Response {
  database.write(request, caller, (state, tx) => {
    key = read_key(access.own_domain(state, tx, domain), name, kind)
    domains.delete_record(edit state, key, tx.now)
    http.empty(204)
  })
}
