// What the replies of several routes have in common.
import addr { Addr }
import error
import json { Json }
import server/http
import server/store
import ../forecast { Forecast }
import ../names { Name }
import ../plans { Alias, Stage, Step }
import ../records { RecordSet, Ttl }
import ../retirement { Standing }
import ../state { address_key, PlanKey, RecordKey, State }

pub type PageSize = Int where 1 <= it <= 1_000
pub data Paging is http.Query { from: Text = "", limit: PageSize = 100 }

pub data Listing<T> { items: List<T>, next: Text? }
pub Listing<T: Json> is Json { writes_null = true }

pub fn listing<T: Owned>(take page: store.Page<T>) -> Listing<T> {
  Listing { items: page.items, next: page.next }
}

pub data RecordView is Json { domain: Name, name: Name, type: Text, ttl: Ttl, values: List<Text> }

pub fn RecordView.new(key: RecordKey, set: RecordSet) -> RecordView {
  values = set.values.map(value => value.written())
  RecordView { domain: key.domain, name: key.name, type: key.kind().code, ttl: set.ttl, values }
}

pub data StepView is Json {
  move: Text,
  domain: Name,
  name: Name,
  type: Text,
  ttl: Ttl,
  short_ttl: Ttl,
  old_values: List<Text>,
  new_values: List<Text>,
  reached: Stage,
  skipped: Bool,
}

pub fn StepView.new(state: State, plan_key: PlanKey, step: Step) -> StepView {
  (move_id, key) = plan_key
  move = state.move(move_id)
  StepView {
    move: move_id,
    domain: key.domain,
    name: key.name,
    type: key.kind().code,
    ttl: step.original.ttl,
    short_ttl: step.set_after(:shortened, move.short_ttl).ttl,
    old_values: step.original.values.map(value => value.written()),
    new_values: step.new_values.map(value => value.written()),
    reached: step.reached,
    skipped: state.is_skipped(move, key, step),
  }
}

pub data AliasView is Json { move: Text, domain: Name, name: Name, type: Text, target: Name }

pub fn AliasView.new(plan_key: PlanKey, alias: Alias) -> AliasView {
  (move, key) = plan_key
  AliasView {
    move,
    domain: key.domain,
    name: key.name,
    type: key.kind().code,
    target: alias.target,
  }
}

pub data MoveView {
  id: Text,
  stage: Stage,
  uploaded_at: Moment,
  short_ttl: Ttl,
  records: Int,
  aliases: Int,
  warnings: Int,
  skipped: Int,
  left_out: List<Name>,
  earliest_switch: Moment?,
  earliest_retirement: Moment?,
}

pub MoveView is Json { writes_null = true }

pub fn MoveView.new(state: State, id: Str, now: Moment) -> MoveView {
  move = error.found(state.moves.get(id))
  steps = state.steps.all().under(id).to_list()
  var forecast = Forecast(now)
  MoveView {
    id,
    stage: move.stage,
    uploaded_at: move.uploaded_at,
    short_ttl: move.short_ttl,
    records: steps.size,
    aliases: state.aliases.count_under(id),
    warnings: state.warnings.count_under(id),
    skipped: steps.count((((_, key), step)) => state.is_skipped(move, key, step)),
    left_out: state.left_out_of(id),
    earliest_switch: forecast.earliest_switch(state, id),
    earliest_retirement: forecast.earliest_retirement(state, id),
  }
}

pub data AddressView { address: Addr, status: Standing, records: Int, earliest_free: Moment? }
pub AddressView is Json { writes_null = true }

pub fn AddressView.new(state: State, address: Addr, edit forecast: Forecast) -> AddressView {
  AddressView {
    address,
    status: retirement.standing(state, address, forecast.now),
    records: state.records.count_by(it => it.address, address_key(address)),
    earliest_free: forecast.earliest_free(state, address),
  }
}
