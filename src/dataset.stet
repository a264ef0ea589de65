// Reads the dataset that a new store starts from, or a file to import. README.md gives its format.
import json { Json }
import ./holds { Hold }
import ./records { Field, FieldName, Kind, Record, RecordDate, RecordId }
import ./references
import ./state { State }

pub data Dataset is Json { records: List<Row>, holds: List<Hold> = [] }

pub data Row is Json {
  id: RecordId,
  kind: Kind,
  owner: RecordId?,
  date: RecordDate?,
  fields: Map<FieldName, Text> = Map(),
  links: Map<FieldName, RecordId> = Map(),
}

pub data BadRecord { id: RecordId, problem: Text }

pub BadRecord is Shown {
  fn text(self) -> Text { "record {@id} {@problem}" }
}

// The only records that a store can be loaded with.
pub type CheckedRecords { pub readonly by_id: Map<RecordId, Record> }
  claim records.fit_together(SpecMap.of(@by_id))
  // Whatever is a customer's has a date for periods to count from.
  claim every _, record in @by_id { record.owner is none or record.date is not none }

// A file whose records are each well formed. What they refer to hasn't been checked yet.
pub type Offer { pub readonly by_id: Map<RecordId, Record>, pub readonly holds: List<Hold> }
  claim every _, record in @by_id { is_complete(record) }
  claim every id, record in @by_id { record.kind is not :customer or record.owner == some(id) }

pub fn Dataset.to_offer(self) -> Offer {
  var all = Map<RecordId, Record>()
  for row in @records {
    invariant every _, record in all { is_complete(record) }

    if all.has(row.id) { fail BadRecord { id: row.id, problem: "appears twice" } }
    if row.problem() is some(problem) { fail BadRecord { id: row.id, problem } }
    all[row.id] = row.to_record()
  }

  Offer { by_id: all, holds: @holds }
}

// Fails unless the records and holds fit together.
pub fn Dataset.to_records(self) -> CheckedRecords {
  offer = @to_offer()
  references.check(State.new(), offer)
  CheckedRecords { by_id: take offer.by_id }
}

fn Row.problem(self) -> Text? {
  if @links.any((name, _) => @fields.has(name)) { return "has a field and a link of one name" }
  match @kind {
    :address => if @owner is not none or @date is not none or not @links.is_empty() {
      return "is an address, which has no owner, date or links"
    }
    :customer => if @owner is not none or @date is none { return "needs a date and no owner" }
    :order | :invoice | :review | :subscription => if @owner is none or @date is none {
      return "needs an owner and a date"
    }
  }

  none
}

spec fn is_complete(record: Record) -> Bool {
  if record.kind is :address {
    record.owner is none and every field in record.fields { field.value is :text(_) }
  } else {
    record.owner is not none and record.date is not none
  }
}

fn Row.to_record(self) -> Record {
  claim if @problem() is none { is_complete(result) }

  texts = @fields.map((name, text) => Field { name, value: :text(text) })
  links = @links.map((name, id) => Field { name, value: :link(id) })
  owner: RecordId? = if @kind is :customer { @id } else { @owner }
  Record { kind: @kind, owner, date: @date, fields: texts + links }
}
