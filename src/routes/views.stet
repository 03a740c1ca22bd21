// What the replies of several routes have in common.
import json { Json }
import server/http
import server/store
import ../names { Name }
import ../records { RecordSet, Ttl }
import ../state { RecordKey }

pub type PageSize = Int where 1 <= it <= 1_000
pub data Paging is http.Query { from: Text = "", limit: PageSize = 100 }

pub data Listing<T> { items: List<T>, next: Text? }
pub Listing<T: Json> is Json { writes_null = true }

pub fn listing<T: Owned>(take page: store.Page<T>) -> Listing<T> {
  Listing { items: page.items, next: page.next }
}

pub data RecordView is Json { domain: Name, name: Name, type: Text, ttl: Ttl, values: List<Text> }

pub fn RecordView.new(key: RecordKey, set: RecordSet) -> RecordView {
  values = set.values.map(value => value.written())
  RecordView { domain: key.domain, name: key.name, type: key.kind().code, ttl: set.ttl, values }
}
