// A slow, plain resolver for tests to compare with. It follows a name forward, as a name server
// does (RFC 4592), whereas the planner searches backward through indexes.

// Only a CNAME, MX, NS or SRV record has targets. `is_moved` is for an A or AAAA record.
pub data PlainRecord {
  domain: Text,
  name: Text,
  is_cname: Bool,
  is_moved: Bool,
  targets: List<Text>,
}

// Whether looking up `target` ends at a moved record.
pub fn leads_to_moved(domains: [Text], records: [PlainRecord], target: Str) -> Bool {
  var asked: List<Text> = [target], done = 0
  while done < asked.size {
    for record in answers(domains, records, copy asked[done]) {
      if record.is_moved { return true }
      if record.is_cname { asked.push_unique(record.targets[0]) }
    }

    done += 1
  }

  false
}

// A name server answers from the innermost domain that holds the name. An outer domain's record of
// that very name counts too, since it may be served as glue.
fn answers(domains: [Text], records: [PlainRecord], name: Str) -> List<PlainRecord> {
  around = domains.filter(domain => is_within(name, domain))
  innermost = around.max_by(domain => domain.size) else return []
  answering = answering_name(records.filter(record => record.domain == innermost), name)
  records.filter(record => {
    record.name == name or (record.domain == innermost and record.name == answering)
  })
}

// The name itself if it exists, or else the wildcard under its closest ancestor that does.
fn answering_name(records: [PlainRecord], name: Str) -> Text {
  labels = name.split('.').list()
  for skipped in 0..labels.size {
    ancestor = labels[skipped..].join(".")
    if records.any(record => is_within(record.name, ancestor)) {
      return if skipped == 0 { ancestor } else { "*.{ancestor}" }
    }
  }

  "*"
}

fn is_within(name: Str, ancestor: Str) -> Bool { name == ancestor or name.ends_with(".{ancestor}") }
