import ./names { Name }
import ./samples { record_set }
import ./state { Domain }

test "a domain holds a megabyte of records" {
  var state = State {}
  state.domains.put("ann.de", Domain { owner: "ann", serial: 0 })
  set = record_set(:txt, 60, ["a".repeat(7_970)])  // With its name, this counts as 8,000 bytes.
  for i in 100..225 {
    put_record(edit state, RecordKey("ann.de", Name("{i}.ann.de"), :txt), set)
  }

  expect put_record(
    edit state,
    RecordKey("ann.de", "ann.de", :txt),
    record_set(:txt, 60, [""]),
  ) fails error.Error { code: "domain_full", .. }
}
