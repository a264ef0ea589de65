// The stored tables, and the rules that every change to them has to follow.
import sha256
import unicode
import server/saved_state
import server/store
import ./records { Record, RecordId }

pub data RecordIndexes { contact: store.Index<[u8; 32]> }

pub RecordIndexes is store.Indexes<RecordId, Record> {
  fn add_keys(edit self, _id: RecordId, record: Record) {
    for field in record.fields {
      if field.name is "name" | "email" and field.value is :text(text) {
        @contact.add(contact_key(text))
      }
    }
  }
}

// It's a hash because an index limits the size of its keys.
fn contact_key(text: Str) -> [u8; 32] { sha256.sha256(unicode.name_key(text)) }

pub type State {
  pub readonly is_loaded: Bool = false,
  pub readonly records: store.Table<RecordId, Record, store.InMemory, RecordIndexes> =
    store.Table(),
}

pub State is store.Tables

pub const database = saved_state.Database<State>.new()

pub State is saved_state.Stored {
  // This runs after every change, and nothing is saved if a rule is broken.
  fn rules(_before: State, _after: State, edit _tx: saved_state.Tx) {}
}

// ## Records

pub fn State.load(edit self, records: Map<RecordId, Record>) {
  require not @is_loaded

  for id, record in records { @records.insert(id, record) }
  @is_loaded = true
}

// Returns the customers who have this name or e-mail address in any of their records.
pub fn State.find_customers(self, contact: Str) -> List<RecordId> {
  matches = @records.all_with_key(it => it.contact, contact_key(contact)).values()
  Set.of(matches.filter_map(record => record.owner)).keys().sorted()
}
