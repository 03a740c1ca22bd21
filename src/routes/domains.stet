// Registering customers' domains.
import error
import json { Json }
import server/http { Request, Response, Staff }
import server/verbs { Verbs }
import ../names { Name }
import ../state { database, Domain }

pub fn add_routes(edit router: http.Router<Text>) { router.write("POST /domains", register) }

data DomainView is Json { name: Name, customer: Text }
data NewDomain is Json { name: Text, customer: Text }

fn register(caller: Staff<Text>, request: Request, new: NewDomain) -> Response {
  name = error.check_field("name", Name.read_host(new.name), "must be a domain name in ASCII")
  database.write(request, caller, (state, tx) => {
    _ = error.check_field("customer", tx.members.get(new.customer), "must be an account's id")
    if state.domains.has(name) {
      fail error.conflict("that domain is already registered", code: "domain_taken")
    }

    state.domains.insert(name, Domain { owner: new.customer })
    http.json_of(201, DomainView { name, customer: new.customer })
  })
}
