// Reads a request's list of stored domains, such as an upload's `leave_out`.
import error
import ../names { Name }
import ../state { State }

pub type DomainNames = List<Text> where it.size <= 1_000

pub fn read_domains(state: State, field: Str, texts: [Text]) -> Set<Name> {
  var names = Set<Name>()
  for index, text in texts {
    name = state.registered_name(text)
    names.add(error.check_field("{field}[{index}]", name, "must be a stored domain"))
  }

  names
}
