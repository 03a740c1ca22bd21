// Finds the CNAME, MX, NS and SRV records in any stored domain that lead to a moved A or AAAA
// record.
import ./names { Name }
import ./plans { Alias }
import ./state { RecordKey, State }

// Returns each such record outside the left-out domains, with the first of its targets that was
// found to lead there. The search goes through those domains too, since another's alias may.
pub fn leading_to(
  state: State,
  moved: [RecordKey],
  left_out: Set<Name> = Set(),
) -> Map<RecordKey, Alias> {
  claim every key, _ in result { not left_out.has(key.domain) }

  pending = moved.filter(key => key.is_address_record())
  var search = AliasSearch { left_out, pending }, started = Set<(Name, Name)>()
  while search.pending.pop() is some(reached) {
    invariant identical(search.left_out, left_out)

    // A name's A and AAAA records have the same aliases.
    if reached.is_address_record() and not started.add((reached.domain, reached.name)) { continue }

    path = reached.name.path()
    if path.strip_suffix("*.") is some(parent) {
      search.follow_wildcard(state, reached.domain, parent)
    } else {
      for row in state.records.all_with_key(it => it.target, path) {
        key = row.key()
        if search.needs(state, key) { search.add(key, reached.name) }
      }
    }
  }

  search.found
}

// Left-out domains may have millions of aliases. So of theirs, `links` keeps just the names of the
// CNAMEs that some record points to, by domain.
type AliasSearch {
  left_out: Set<Name>,
  pending: List<RecordKey>,
  found: Map<RecordKey, Alias> = Map(),
  links: Map<Name, Set<Name>> = Map(),
}
  claim every key, _ in @found { not @left_out.has(key.domain) }

// It needs no record twice, which also ends a loop of aliases.
fn AliasSearch.needs(self, state: State, key: RecordKey) -> Bool {
  if not @left_out.has(key.domain) { return not @found.has(key) }
  key.kind() == :cname
    and not (@links.get(key.domain) is some(names) and names.has(key.name))
    and may_be_target(state, key.name)
}

fn AliasSearch.add(edit self, take key: RecordKey, target: Name) {
  if @left_out.has(key.domain) {
    @links.get_or_insert(key.domain, Set()).add(key.name)
  } else {
    @found[key] = Alias { target }
  }

  // Only a CNAME makes its own name stand for its target's address.
  if key.kind() == :cname { @pending.push(key) }
}

// Whether any record's target is this name or, for a wildcard, one that it might cover.
fn may_be_target(state: State, name: Name) -> Bool {
  path = name.path()
  parent = path.strip_suffix("*.") else return state.records.count_by(it => it.target, path) > 0
  state.records.all_by(it => it.target).with_prefix(parent).after(parent).first() is not none
}

// A wildcard doesn't cover a branch in which its own domain has any name (RFC 4592). Such a branch
// is passed over in one step, or else its targets would be read again for every wildcard above.
fn AliasSearch.follow_wildcard(edit self, state: State, domain: Name, parent: Str) {
  claim identical(@left_out, old @left_out)

  var rows = state.records.all_by(it => it.target).with_prefix(parent).after(parent)
  var last_branch = ""
  while rows.next() is some(row) {
    (key, path) = (row.key(), row.walk_key())
    branch = "{parent}{path.trim_prefix(parent).cut('.').0}."
    if branch != last_branch and has_name_in(state, domain, branch) {
      end = branch + "~"  // This sorts after every byte that a name can have.
      rows = state.records.all_by(it => it.target).with_prefix(parent).after(end)
    } else if @needs(state, key) and not is_in_inner_domain(state, domain, path) {
      @add(key, Name.from_path(path))
    }

    last_branch = branch
  }
}

fn has_name_in(state: State, domain: Name, branch: Str) -> Bool {
  state.records.all_by(it => it.name).with_prefix((domain, branch)).first() is not none
}

// Whether a domain that's stored inside `outer` answers for the name that has this path. It goes
// down the path only as far as some domain is stored below it.
fn is_in_inner_domain(state: State, outer: Name, path: Str) -> Bool {
  for at in outer.path().size..path.size {
    if path[at] != '.' { continue }
    first = state.domains.all_by(it => it.path).with_prefix(path[..=at]).first() else break
    if first.walk_key() == path[..=at] { return true }
  }

  false
}
