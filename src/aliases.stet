// Finds the CNAME, MX, NS and SRV records that lead to some names, in any stored domain.
import ./names { Name }
import ./state { RecordKey, State }

// Returns each such record, with the first of its targets that was found to lead there.
pub fn leading_to(state: State, hosts: [Name]) -> Map<RecordKey, Name> {
  var found = Map<RecordKey, Name>(), pending = Set.of(hosts).keys()
  while pending.pop() is some(name) {
    for (key, target) in answered_by(state, name) {
      if found.has(key) { continue }  // This also ends a loop of aliases.
      found[key] = target

      // Only a CNAME makes its own name stand for its target's address.
      if key.kind() == :cname { pending.push(key.name) }
    }
  }

  found
}

// Each target whose lookup gets the records at `name`, with the record that has it.
fn answered_by(state: State, name: Name) -> List<(RecordKey, Name)> {
  path = name.path()
  if path.strip_suffix("*.") is some(parent) { return covered_by_wildcard(state, parent) }
  state.records.all_with_key(it => it.target, path).map(row => (row.key(), copy name))
}

// A wildcard doesn't cover a branch in which any name exists (RFC 4592). Such a branch is passed
// over in one step, or else its targets would be read again for every wildcard above them.
fn covered_by_wildcard(state: State, parent: Str) -> List<(RecordKey, Name)> {
  var covered = List<(RecordKey, Name)>(), last_path: Text = parent
  while next_branch(state, parent, last_path) is some(branch) {
    if state.records.all_by(it => it.name).with_prefix(branch).limit(1).count() == 0 {
      for row in state.records.all_by(it => it.target).with_prefix(branch) {
        covered.push((row.key(), Name.from_path(row.walk_key())))
      }
    }

    last_path = branch + "~"  // This sorts after every byte that a name can have.
  }

  covered
}

// The child of `parent` that has the first target after `last_path`. All three are paths.
fn next_branch(state: State, parent: Str, last_path: Str) -> Text? {
  rows = state.records.all_by(it => it.target).with_prefix(parent).after(last_path).limit(1)
  path = try rows.map(row => row.walk_key()).first()
  "{parent}{path.trim_prefix(parent).cut('.').0}."
}
