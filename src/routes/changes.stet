// What moves do to one domain, for its customer to inspect. The latest move comes first.
import server/http { Request, SignedIn }
import server/verbs { Verbs }
import ../access
import ../state { database }
import ./views { AliasView, Listing, Paging, StepView, listing }

pub fn add_routes(edit router: http.Router<Text>) {
  router.read("GET /domains/:domain/changes", list_changes)
  router.read("GET /domains/:domain/aliases", list_aliases)
}

fn list_changes(
  caller: SignedIn<Text>,
  request: Request,
  domain: Str,
  paging: Paging,
) -> Listing<StepView> {
  database.read(request, state => {
    page = access.visible_steps(state, caller, domain, paging.from, paging.limit)
    Listing { items: page.items.map(((key, step)) => StepView(state, key, step)), next: page.next }
  })
}

fn list_aliases(
  caller: SignedIn<Text>,
  request: Request,
  domain: Str,
  paging: Paging,
) -> Listing<AliasView> {
  database.read(request, state => {
    page = access.visible_aliases(state, caller, domain, paging.from, paging.limit)
    Listing { items: page.items.map(((key, alias)) => AliasView(key, alias)), next: page.next }
  })
}
