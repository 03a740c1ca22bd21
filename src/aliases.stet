// Finds the CNAME, MX, NS and SRV records that lead to some others, in any stored domain.
import ./names { Name }
import ./state { RecordKey, State }

// Returns each such record, with the first of its targets that was found to lead there.
pub fn leading_to(state: State, hosts: [RecordKey]) -> Map<RecordKey, Name> {
  var found = Map<RecordKey, Name>(), pending = copy hosts
  while pending.pop() is some(reached) {
    for (key, target) in answered_by(state, reached) {
      if found.has(key) { continue }  // This also ends a loop of aliases.
      found[key] = target

      // Only a CNAME makes its own name stand for its target's address.
      if key.kind() == :cname { pending.push(key) }
    }
  }

  found
}

// Each target whose lookup gets this record, with the record that has the target.
fn answered_by(state: State, key: RecordKey) -> List<(RecordKey, Name)> {
  path = key.name.path()
  if path.strip_suffix("*.") is some(parent) {
    return covered_by_wildcard(state, key.domain, parent)
  }

  state.records.all_with_key(it => it.target, path).map(row => (row.key(), copy key.name))
}

// A wildcard doesn't cover a branch in which its own domain has any name (RFC 4592). Such a branch
// is passed over in one step, or else its targets would be read again for every wildcard above.
fn covered_by_wildcard(state: State, domain: Name, parent: Str) -> List<(RecordKey, Name)> {
  var covered = List<(RecordKey, Name)>(), last_path: Text = parent
  while next_branch(state, parent, last_path) is some(branch) {
    if state.records.all_by(it => it.name).with_prefix((domain, branch)).limit(1).count() == 0 {
      for row in state.records.all_by(it => it.target).with_prefix(branch) {
        path = row.walk_key()
        if not is_in_inner_domain(state, domain, path) {
          covered.push((row.key(), Name.from_path(path)))
        }
      }
    }

    last_path = branch + "~"  // This sorts after every byte that a name can have.
  }

  covered
}

// The child of `parent` that has the first target after `last_path`. All three are paths.
fn next_branch(state: State, parent: Str, last_path: Str) -> Text? {
  rows = state.records.all_by(it => it.target).with_prefix(parent).after(last_path).limit(1)
  path = try rows.map(row => row.walk_key()).first()
  "{parent}{path.trim_prefix(parent).cut('.').0}."
}

// Whether a domain that's stored inside `outer` answers for the name that has this path.
fn is_in_inner_domain(state: State, outer: Name, path: Str) -> Bool {
  for at in outer.path().size..path.size {
    if path[at] == '.' and state.domains.count_by(it => it.path, path[..=at]) > 0 { return true }
  }

  false
}
