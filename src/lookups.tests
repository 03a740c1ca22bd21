// A slow, plain resolver for tests to compare with. It follows a name forward, as a name server
// does (RFC 4592), whereas the planner searches backward through indexes.

// Only a CNAME, MX, NS or SRV record has targets.
pub data PlainRecord { name: Text, is_cname: Bool, targets: List<Text> }

// Whether looking up `target` ends at one of `hosts`.
pub fn leads_to(records: [PlainRecord], target: Str, hosts: [Text]) -> Bool {
  var reached: List<Text> = [answering_name(records, target)]
  for _ in records {
    for record in records {
      if record.is_cname and reached.has(record.name) {
        reached.push_unique(answering_name(records, record.targets[0]))
      }
    }
  }

  reached.any(name => hosts.has(name))
}

// The name itself if it exists, or else the wildcard under its closest ancestor that does.
fn answering_name(records: [PlainRecord], name: Str) -> Text {
  labels = name.split('.').list()
  for skipped in 0..labels.size {
    ancestor = labels[skipped..].join(".")
    if records.any(record => record.name == ancestor or record.name.ends_with(".{ancestor}")) {
      return if skipped == 0 { ancestor } else { "*.{ancestor}" }
    }
  }

  "*"
}
