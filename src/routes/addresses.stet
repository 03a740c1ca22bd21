// Asking whether an address is free, and what still points to it.
import addr { Addr }
import error
import json { Json }
import server/http { Request, Staff }
import server/verbs { Verbs }
import ../forecast { Forecast }
import ../records { read_address }
import ../retirement { Standing }
import ../state { address_key, database, State }
import ./views { Listing, Paging, RecordView, listing }

pub fn add_routes(edit router: http.Router<Text>) {
  router.read("GET /addresses/:address", show_address)
  router.read("GET /addresses/:address/records", list_records)
}

pub data AddressView { address: Addr, status: Standing, records: Int, earliest_free: Moment? }
pub AddressView is Json { writes_null = true }

pub fn AddressView.new(state: State, address: Addr, edit forecast: Forecast) -> AddressView {
  AddressView {
    address,
    status: retirement.standing(state, address, forecast.now),
    records: state.records.count_by(it => it.address, address_key(address)),
    earliest_free: forecast.earliest_free(state, address),
  }
}

fn show_address(_: Staff<Text>, request: Request, address: Str) -> AddressView {
  now = Clock.now()
  database.read(request, state => {
    var forecast = Forecast(now)
    AddressView(state, error.found(read_address(address)), edit forecast)
  })
}

fn list_records(
  _: Staff<Text>,
  request: Request,
  address: Str,
  paging: Paging,
) -> Listing<RecordView> {
  database.read(request, state => {
    rows =
      state.records.all_with_key(it => it.address, address_key(error.found(read_address(address))))
    listing(rows.page(paging.from, paging.limit, (key, record) => RecordView(key, record.set)))
  })
}
