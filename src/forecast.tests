import ./domains
import ./planner
import ./plans { Move }
import ./sample_states { with_domains }
import ./samples { ip, mapping, record_set }
import ./stages

const start = Moment.epoch()
const www = RecordKey("ann.de", "www.ann.de", :a)
const mail = RecordKey("ann.de", "mail.ann.de", :a)

// A website with a lifetime of an hour and a mail server with one of a day, in the move "m".
fn planned() -> State {
  var state = with_domains(["ann.de"])
  domains.put_record(edit state, www, record_set(:a, 3_600, ["192.0.2.1", "192.0.2.9"]), start)
  domains.put_record(edit state, mail, record_set(:a, 86_400, ["192.0.2.2"]), start)
  changes = mapping([("192.0.2.1", "198.51.100.1"), ("192.0.2.2", "198.51.100.2")])
  planner.plan_move(edit state, "m", Move { uploaded_at: start, short_ttl: 300 }, changes)
  state
}

fn publish(edit state: State, now: Moment) {
  domains.confirm_published(edit state, "ann.de", state.domain("ann.de").serial, now)
}

// The switch and the retirement as they're forecast after `elapsed`, counted from the start.
fn times(state: State, elapsed: Duration) -> (Duration?, Duration?) {
  var forecast = Forecast(start + elapsed)
  switch = forecast.earliest_switch(state, "m")
  (switch.map(at => at - start), forecast.earliest_retirement(state, "m").map(at => at - start))
}

test "the times slip until each stage is published, and then they hold" {
  var state = planned()
  expect times(state, 0s) == (24h, 24h + 5m)
  stages.commit(edit state, "m", :shortened, start)
  expect times(state, 1h) == (25h, 25h + 5m)
  publish(edit state, start + 2h)
  expect times(state, 9h) == (26h, 26h + 5m)

  expect stages.commit(edit state, "m", :switched, start + 26h - 1ms) fails _
  stages.commit(edit state, "m", :switched, start + 26h)
  publish(edit state, start + 27h)
  expect times(state, 27h + 1m) == (none, 27h + 5m)
  expect retirement.standing(state, ip("192.0.2.2"), start + 27h + 5m - 1ms) == :remembered
  expect retirement.standing(state, ip("192.0.2.2"), start + 27h + 5m) == :free
}

test "an edited record doesn't delay the switch, but its address gets no date" {
  var state = planned()
  domains.put_record(edit state, mail, record_set(:a, 60, ["192.0.2.2"]), start)
  expect times(state, 0s) == (1h, none)
  var forecast = Forecast(start)
  expect forecast.earliest_free(state, ip("192.0.2.1")) == start + 1h + 5m
}

test "an address that a moved record keeps gets no date" {
  var forecast = Forecast(start)
  expect forecast.earliest_free(planned(), ip("192.0.2.9")) is none
}
