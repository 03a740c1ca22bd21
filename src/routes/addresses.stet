// Asking whether an address is free, and what still points to it.
import error
import server/http { Request, Staff }
import server/verbs { Verbs }
import ../forecast { Forecast }
import ../records { read_address }
import ../state { address_key, database }
import ./views { AddressView, Listing, Paging, RecordView, listing }

pub fn add_routes(edit router: http.Router<Text>) {
  router.read("GET /addresses/:address", show_address)
  router.read("GET /addresses/:address/records", list_records)
}

fn show_address(_: Staff<Text>, request: Request, address: Str) -> AddressView {
  now = Clock.now()
  database.read(request, state => {
    var forecast = Forecast(now)
    AddressView(state, error.found(read_address(address)), edit forecast)
  })
}

fn list_records(
  _: Staff<Text>,
  request: Request,
  address: Str,
  paging: Paging,
) -> Listing<RecordView> {
  database.read(request, state => {
    rows =
      state.records.all_with_key(it => it.address, address_key(error.found(read_address(address))))
    listing(rows.page(paging.from, paging.limit, (key, record) => RecordView(key, record.set)))
  })
}
