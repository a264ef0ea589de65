// The retention policy that the operator supplies. README.md gives its format.
import json { Json }
import time
import ./records { Field, FieldName, Kind, Record, RecordDate }

const max_months = 1_200  // A RecordDate leaves this much room in the calendar.

pub data Policy is Json { on_erasure: List<Treatments>, retention: List<Rule> }

// What becomes of a field once nothing requires it to be retained. A deleted field is gone, a
// blanked one stays without its value, and a kept one isn't personal data.
pub type Treatment = delete | blank | keep

pub data Treatments is Json {
  kind: Kind,
  delete: List<FieldName> = [],
  blank: List<FieldName> = [],
  keep: List<FieldName> = [],
}

// German commercial and tax periods begin at the end of the record's calendar year.
pub type Start = record_date | year_end

pub type Count = Int where 0 <= it <= max_months
pub type Wording = Text where is_wording(it), "must be one line of text"

fn is_wording(text: Str) -> Bool {
  not text.is_blank() and not text.char_list().any(c => c.is_unsafe_to_print())
}

pub data Rule is Json {
  kind: Kind,
  fields: List<FieldName>,
  years: Count = 0,
  months: Count = 0,
  from: Start,
  basis: Wording,   // the law
  reason: Wording,  // what the letter tells the customer
} where 1 <= 12 * years + months <= max_months, "needs a period of 1 month to 100 years"

// A field has to stay through the day `until`, and may go on the day after.
pub data Retention { until: time.Date, basis: Text, reason: Text }

// ## Periods

pub fn Rule.last_day(self, date: RecordDate) -> time.Date {
  // A period runs for its full number of months, and ends on the day of the month that it began
  // on, or on the last day of a month that's too short for that.
  spec first_month = 12 * date.year + if @from is :year_end { 12 } else { date.month }
  spec first_day = if @from is :year_end { 31 } else { date.day }
  claim 12 * result.year + result.month == first_month + 12 * @years + @months
  claim result.day == min(first_day, time.days_in_month(result.year, result.month))

  start = match @from {
    :record_date => date
    :year_end => time.Date { year: date.year, month: 12, day: 31 }
  }

  start.plus_months(12 * @years + @months) else panic("a RecordDate leaves room for any period")
}

pub fn Rule.covers(self, kind: Kind, field: FieldName) -> Bool {
  @kind == kind and @fields.has(field)
}

pub spec fn Rule.is_running(
  self,
  kind: Kind,
  field: FieldName,
  date: RecordDate,
  today: time.Date,
) -> Bool {
  @kind == kind and @fields.has(field) and today <= @last_day(date)
}

// Whether a period that covers this field today ends on `last_day`.
pub spec fn Policy.has_period(
  self,
  record: Record,
  field: FieldName,
  today: time.Date,
  last_day: time.Date,
) -> Bool {
  record.date is some(date) and any rule in @retention {
    rule.is_running(record.kind, field, date, today) and rule.last_day(date) == last_day
  }
}

spec fn Retention.is_from(self, rule: Rule, date: RecordDate) -> Bool {
  @until == rule.last_day(date) and @basis == rule.basis and @reason == rule.reason
}

// Returns the longest period that covers a field, or none if they have all ended. Of two that end
// on the same day, the first is named.
pub fn Policy.retention_for(
  self,
  kind: Kind,
  field: FieldName,
  date: RecordDate,
  today: time.Date,
) -> Retention? {
  // No period that's still running outlasts the answer.
  claim every rule in @retention {
    if rule.is_running(kind, field, date, today) {
      result is some(found) and rule.last_day(date) <= found.until
    }
  }

  // Nothing is retained without a running period, and the reason that's given is that period's.
  claim if result is some(found) {
    any rule in @retention {
      rule.is_running(kind, field, date, today) and found.is_from(rule, date)
    }
  }

  var longest: Retention? = none
  for rule in @retention {
    if not rule.covers(kind, field) { continue }
    until = rule.last_day(date)
    if until < today { continue }
    if longest is some(other) and until <= other.until { continue }
    longest = Retention { until, basis: rule.basis, reason: rule.reason }
  }

  longest
}

// ## Treatments

spec fn Treatments.gives(self, kind: Kind, field: FieldName, treatment: Treatment) -> Bool {
  @kind == kind and match treatment {
    :delete => @delete.has(field)
    :blank => @blank.has(field)
    :keep => @keep.has(field)
  }
}

spec fn Policy.lists_each_kind_once(self) -> Bool {
  every j in 0..@on_erasure.size {
    every i in 0..j { @on_erasure[i].kind != @on_erasure[j].kind }
  }
}

// Returns none if the policy doesn't know the field.
pub fn Policy.treatment(self, kind: Kind, field: FieldName) -> Treatment? {
  claim match result {
    some(treatment) => any listed in @on_erasure { listed.gives(kind, field, treatment) }
    none => if @lists_each_kind_once() {
      every listed in @on_erasure {
        every treatment: Treatment { not listed.gives(kind, field, treatment) }
      }
    }
  }

  listed = try @on_erasure.first_where(each => each.kind == kind)
  if listed.delete.has(field) { return :delete }
  if listed.blank.has(field) { return :blank }
  if listed.keep.has(field) { return :keep }
  none
}

pub spec fn Policy.is_impersonal(self, kind: Kind, field: Field) -> Bool {
  field.value is :text(_) and @treatment(kind, field.name) == some(:keep)
}

// Returns what makes the policy ambiguous, or keeps a rule from applying.
pub fn Policy.problem(self) -> Text? {
  var kinds = Set<Kind>()
  for listed in @on_erasure {
    if not kinds.add(listed.kind) { return "on_erasure lists {listed.kind.name} twice" }
    var names = Set<FieldName>()
    for name in listed.delete + listed.blank + listed.keep {
      if not names.add(name) { return "on_erasure lists {listed.kind.name}.{name} twice" }
    }
  }

  for rule in @retention {
    if rule.kind is :address {
      return "an address has no period of its own, so retain the links to it instead"
    }

    if rule.fields.is_empty() {
      return "a retention rule for {rule.kind.name} names no fields"
    }

    // A misspelled name would leave the real field unprotected.
    if rule.fields.first_where(name => @treatment(rule.kind, name) is none) is some(name) {
      return "retention names {rule.kind.name}.{name}, which on_erasure doesn't list"
    }
  }

  none
}
