// Finds the CNAME, MX, NS and SRV records that lead to some names, in any stored domain.
import ./names { Name }
import ./state { RecordKey, State }

// Returns each such record, with the first of its targets that was found to lead there.
pub fn leading_to(state: State, hosts: [Name]) -> Map<RecordKey, Name> {
  var found = Map<RecordKey, Name>(), pending = Set.of(hosts).keys()
  while pending.pop() is some(name) {
    for key in candidates(state, name) {
      if found.has(key) { continue }  // This also ends a loop of aliases.
      targets = state.record(key).set.targets()
      found[key] = targets.first_where(target => answers_for(state, name, target)) else continue

      // Only a CNAME makes its own name stand for its target's address.
      if key.kind() == :cname { pending.push(key.name) }
    }
  }

  found
}

fn candidates(state: State, name: Name) -> List<RecordKey> {
  path = name.path()
  if path.strip_suffix("*.") is some(parent) {
    state.records.all_by(it => it.target).with_prefix(parent).keys()
  } else {
    state.records.all_with_key(it => it.target, path).keys()
  }
}

// Whether a lookup of `target` gets the records at `name`. A wildcard doesn't cover a branch in
// which any name exists (RFC 4592).
fn answers_for(state: State, name: Name, target: Name) -> Bool {
  (path, target_path) = (name.path(), target.path())
  parent = path.strip_suffix("*.") else return name == target
  below = target_path.strip_prefix(parent) else return false
  if below.is_empty() { return false }
  branch = "{parent}{below.cut('.').0}."
  state.records.all_by(it => it.name).with_prefix(branch).limit(1).count() == 0
}
