// What moves do to one domain, for its customer to inspect. The latest move comes first.
import server/http { Request, SignedIn }
import server/verbs { Verbs }
import ../access
import ../state { database }
import ./views { AliasView, Listing, Paging, StepView, listing }

pub fn add_routes(edit router: http.Router<Text>) {
  router.read("GET /domains/:domain/changes", list_changes)
  router.read("GET /domains/:domain/aliases", list_aliases)
}

fn list_changes(
  caller: SignedIn<Text>,
  request: Request,
  domain: Str,
  paging: Paging,
) -> Listing<StepView> {
  database.read(request, state => {
    name = access.visible_domain(state, caller, domain)
    rows = state.steps.all_with_key(it => it.domain, name).reversed()
    listing(rows.page(paging.from, paging.limit, (key, step) => StepView(state, key, step)))
  })
}

fn list_aliases(
  caller: SignedIn<Text>,
  request: Request,
  domain: Str,
  paging: Paging,
) -> Listing<AliasView> {
  database.read(request, state => {
    name = access.visible_domain(state, caller, domain)
    rows = state.aliases.all_with_key(it => it.domain, name).reversed()
    listing(rows.page(paging.from, paging.limit, (key, alias) => AliasView(key, alias)))
  })
}
