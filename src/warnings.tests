import tasks
import ./domains
import ./plans { Step }
import ./sample_states { with_domains }
import ./samples { ip, record_set }

// A customer chooses their policies, so none may make an upload slow. Comparing each of these with
// each change would take 200 million steps.
test "the search is brief when 10,000 policies each cover 10,000 changes" {
  set_time_limit(120s)
  var state = with_domains(["a.de"])
  var changes = Map<Addr, Addr>()
  for i in 0..10_000 {
    host = "{i / 256}.{i % 256}"
    changes[ip("10.0.{host}")] = ip(if i == 9_999 { "192.0.2.1" } else { "10.1.{host}" })
    set = record_set(:txt, 60, ["v=spf1 ip4:10.0.0.0/8 ip4:11.{host}.0/24"])
    key = RecordKey("a.de", Name("{i}.a.de"), :txt)
    domains.write_record(edit state, key, set)

    // A policy that the move holds takes the most work.
    state.steps.put(("m", key), Step { original: set, new_values: set.values, revision: i + 1 })
  }

  limits = tasks.Limits { cpu: :total(1s) }
  failing = tasks.isolated(limits, () => failing_policies(state, "m", changes, Set()))
  last = AddressChange { from: ip("10.0.39.15"), to: ip("192.0.2.1") }
  expect failing.size == 10_000 and failing.all((_, change) => change == last)
}
