// The stored data, and the rules that every change to it has to follow.
import server/saved_state { Tx }
import server/store
import ./names { Name }
import ./roles { Role }

pub data Domain { owner: Text }

pub data DomainIndexes { owner: store.Index<Text> }

pub DomainIndexes is store.Indexes<Name, Domain> {
  fn add_keys(edit self, _name: Name, domain: Domain) { @owner.add(domain.owner) }
}

pub type State {
  pub domains: store.Table<Name, Domain, store.InMemory, DomainIndexes> = store.Table(),
}

pub State is store.Tables

pub const database = saved_state.Database<State>.new()

pub State is saved_state.Stored {
  keeps_members = true

  fn rules(before: State, after: State, edit tx: Tx) {
    State { domains } = after

    owners_stay = domains.all_changes(before.domains, (_, earlier, later) => {
      if earlier is none { tx.role >= Role.operator.level } else { later?.owner == earlier?.owner }
    })

    tx.guard_rule("an operator registers a domain, and it stays with its customer", owners_stay)
  }
}
