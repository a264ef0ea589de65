// Why a plan keeps the promises in promises.stet. The planner works with bars and pins, and these
// lemmas say what each of those means in the store.
part of plan

// ## What the planner does

spec fn Bar.is_no_weaker_than(self, other: Bar) -> Bool {
  self is :hold(_)
    or (self is :retention(mine) and other is :retention(theirs) and theirs.until <= mine.until)
}

// Some link to this record stays because of this bar.
spec fn bars_a_link(
  bar: Bar,
  id: RecordId,
  dossier: Dossier,
  policy: Policy,
  today: time.Date,
) -> Bool {
  any from: RecordId {
    dossier.entries.get(from) is some(entry) and any link in entry.record.fields {
      link.value == :link(id) and own_bar(entry, link, dossier, policy, today) == some(bar)
    }
  }
}

spec fn is_pin(
  pin: Bar?,
  id: RecordId,
  dossier: Dossier,
  policy: Policy,
  today: time.Date,
) -> Bool {
  is_real = if pin is some(strongest) { bars_a_link(strongest, id, dossier, policy, today) }
  is_real and every bar: Bar {
    if bars_a_link(bar, id, dossier, policy, today) {
      pin is some(strongest) and strongest.is_no_weaker_than(bar)
    }
  }
}

spec fn is_pinned_by(pins: Map<RecordId, Bar>, link: Field, bar: Bar?) -> Bool {
  if link.value is :link(id) and bar is some(least) {
    pins.get(id) is some(pin) and pin.is_no_weaker_than(least)
  }
}

spec fn Decision.follows(self, bar: Bar?, record: Record, policy: Policy) -> Bool {
  match @action {
    :barred(reason) => bar == some(reason)
    :keep => bar is none
      and @field.value is :text(_)
      and policy.treatment(record.kind, @field.name) == some(:keep)
    :blank => bar is none
      and not policy.is_impersonal(record.kind, @field)
      and policy.treatment(record.kind, @field.name) != some(:delete)
    :delete => bar is none and policy.treatment(record.kind, @field.name) == some(:delete)
  }
}

spec fn Step.treats(self, field: Field, bar: Bar?, policy: Policy) -> Bool {
  if bar is not none or policy.is_impersonal(@before.kind, field) {
    @after is some(rest) and rest.has_value_of(field)
  } else {
    policy.treatment(@before.kind, field.name) == some(:delete)
      or (@after is some(rest) and rest.blanked.has(field.name))
  }
}

spec fn is_left_of(left: Field, field: Field, bar: Bar?, record: Record, policy: Policy) -> Bool {
  left.name == field.name and left.value == field.value and match bar {
    none => left.restricted_until is none and policy.is_impersonal(record.kind, field)
    some(:retention(retention)) => left.restricted_until == some(retention.until)
    some(:hold(_)) => true
  }
}

spec fn Step.follows_bars(
  self,
  entry: Entry,
  pin: Bar?,
  dossier: Dossier,
  policy: Policy,
  today: time.Date,
) -> Bool {
  opaque
  record = entry.record
  if untouched_fate(entry, pin) is not none {
    return @after == some(record) and @fate is :held(_) | :shared
  }

  treats_all = every field in record.fields {
    @treats(field, bar_on(entry, field, pin, dossier, policy, today), policy)
  }

  adds_nothing = if @after is some(rest) {
    rest.kind == record.kind and every left in rest.fields {
      any field in record.fields {
        is_left_of(left, field, bar_on(entry, field, pin, dossier, policy, today), record, policy)
      }
    }
  }

  is_needed = record.kind is :customer or pin is not none or any field in record.fields {
    bar_on(entry, field, pin, dossier, policy, today) is not none
  }

  @before == record
    and treats_all
    and adds_nothing
    and promises.blanks_no_others(record, @after, policy)
    and if is_needed { record.stays_attached_as(@after) } else { records.is_cut_off(@after) }
}

spec fn Step.is_planned(self, dossier: Dossier, policy: Policy, today: time.Date) -> Bool {
  dossier.entries.get(@id) is some(entry) and @before == entry.record and any pin: Bar? {
    is_pin(pin, @id, dossier, policy, today) and @follows_bars(entry, pin, dossier, policy, today)
  }
}

// ## What that means

spec fn is_about(dossier: Dossier, erasure: Erasure) -> Bool {
  erasure.before.is_sound() and dossier.is_true_to(erasure.before, erasure.customer)
}

proof fn own_bar_is_right(
  erasure: Erasure,
  dossier: Dossier,
  id: RecordId,
  entry: Entry,
  field: Field,
) {
  require is_about(dossier, erasure), dossier.entries.get(id) == some(entry)
  require erasure.before.is_owned_by(id, erasure.customer), entry.record.fields.has(field)

  spec bar = own_bar(entry, field, dossier, erasure.policy, erasure.today)
  claim (bar is some(:hold(_)))
    == (erasure.before.is_held(id) or erasure.before.leads_to_held_address(field))
  claim if bar is some(:retention(found)) {
    erasure.policy.has_period(entry.record, field.name, erasure.today, found.until)
  }

  claim every day: time.Date {
    if erasure.policy.has_period(entry.record, field.name, erasure.today, day) {
      bar is some(:hold(_)) or (bar is some(:retention(found)) and day <= found.until)
    }
  }
}

// The record is in the dossier with this pin, and it's neither held itself nor shared.
spec fn is_in_play(
  erasure: Erasure,
  dossier: Dossier,
  id: RecordId,
  entry: Entry,
  pin: Bar?,
) -> Bool {
  is_about(dossier, erasure)
    and dossier.entries.get(id) == some(entry)
    and entry.hold is none
    and not entry.is_shared
    and is_pin(pin, id, dossier, erasure.policy, erasure.today)
}

proof fn only_own_records_link(erasure: Erasure, dossier: Dossier, id: RecordId, entry: Entry) {
  require is_about(dossier, erasure), dossier.entries.get(id) == some(entry), not entry.is_shared

  claim every from: RecordId {
    if erasure.before.has_link(from, id) { erasure.before.is_owned_by(from, erasure.customer) }
  }
}

proof fn link_bar_has_a_cause(
  erasure: Erasure,
  dossier: Dossier,
  id: RecordId,
  entry: Entry,
  bar: Bar,
) {
  require is_in_play(erasure, dossier, id, entry, bar)

  spec has_cause = match bar {
    :hold(_) => erasure.before.has_held_link_to(id)
    :retention(found) => erasure.link_period_ends(id, found.until)
  }

  claim has_cause

  prove every from, user in dossier.entries {
    every link in user.record.fields {
      if link.value == :link(id)
          and own_bar(user, link, dossier, erasure.policy, erasure.today) == some(bar) {
        has_cause
      }
    }
  } by {
    prove erasure.before.has_link(from, id)
    own_bar_is_right(erasure, dossier, from, user, link)  // The link's own bar gives the cause.
  }
}

proof fn link_pins(
  erasure: Erasure,
  dossier: Dossier,
  id: RecordId,
  entry: Entry,
  pin: Bar?,
  from: RecordId,
  user: Record,
  link: Field,
) {
  require is_in_play(erasure, dossier, id, entry, pin)
  require erasure.before.records.row(from) == some(user),
    user.fields.has(link),
    link.value == :link(id)

  claim outlasts_link(pin, erasure, from, user, link)

  only_own_records_link(erasure, dossier, id, entry)
  if own_bar(dossier.entries[from], link, dossier, erasure.policy, erasure.today) is some(bar) {
    prove bars_a_link(bar, id, dossier, erasure.policy, erasure.today)
  }
}

spec fn outlasts_link(
  pin: Bar?,
  erasure: Erasure,
  from: RecordId,
  user: Record,
  link: Field,
) -> Bool {
  heeds_hold = if erasure.before.is_held(from) { pin is some(:hold(_)) }
  heeds_hold and every day: time.Date {
    if erasure.policy.has_period(user, link.name, erasure.today, day) { lasts_through(pin, day) }
  }
}

spec fn lasts_through(bar: Bar?, day: time.Date) -> Bool {
  bar is some(:hold(_)) or (bar is some(:retention(found)) and day <= found.until)
}

proof fn pin_is_right(erasure: Erasure, dossier: Dossier, id: RecordId, entry: Entry, pin: Bar?) {
  require is_in_play(erasure, dossier, id, entry, pin)

  claim (pin is some(:hold(_))) == erasure.before.has_held_link_to(id)
  claim if pin is some(:retention(found)) { erasure.link_period_ends(id, found.until) }
  claim every day: time.Date {
    if erasure.link_period_ends(id, day) { lasts_through(pin, day) }
  }

  if pin is some(bar) { link_bar_has_a_cause(erasure, dossier, id, entry, bar) }
  prove every from: RecordId {
    every user: Record {
      every link in user.fields {
        if erasure.before.records.row(from) == some(user) and link.value == :link(id) {
          outlasts_link(pin, erasure, from, user, link)
        }
      }
    }
  } by {
    link_pins(erasure, dossier, id, entry, pin, from, user, link)
  }
}

proof fn bar_is_right(
  erasure: Erasure,
  dossier: Dossier,
  id: RecordId,
  entry: Entry,
  pin: Bar?,
  field: Field,
) {
  require is_in_play(erasure, dossier, id, entry, pin), untouched_fate(entry, pin) is none
  require entry.record.fields.has(field)

  claim stands_for(
    bar_on(entry, field, pin, dossier, erasure.policy, erasure.today),
    erasure,
    id,
    field,
  )

  prove entry.record.fits_into(erasure.before.records.contents())

  if entry.record.kind is :address {
    pin_is_right(erasure, dossier, id, entry, pin)
    if field.value is :link(target) { prove entry.record.links_to(target) }
  } else {
    own_bar_is_right(erasure, dossier, id, entry, field)
  }
}

spec fn stands_for(bar: Bar?, erasure: Erasure, id: RecordId, field: Field) -> Bool {
  match bar {
    some(:hold(_)) => erasure.before.leads_to_held_address(field)
    some(:retention(found)) => erasure.longest_period_ends(id, field.name, found.until)
    none => not erasure.must_keep(id, field)
  }
}

proof fn touches_just_what_it_may(
  erasure: Erasure,
  dossier: Dossier,
  id: RecordId,
  entry: Entry,
  pin: Bar?,
) {
  require is_about(dossier, erasure), dossier.entries.get(id) == some(entry)
  require is_pin(pin, id, dossier, erasure.policy, erasure.today)

  claim (untouched_fate(entry, pin) is none) == erasure.may_touch(id)

  prove entry.record.fits_into(erasure.before.records.contents())
  prove erasure.before.is_owned_by(id, erasure.customer) != erasure.before.is_address(id)

  if entry.hold is none and not entry.is_shared { pin_is_right(erasure, dossier, id, entry, pin) }
}

proof fn step_is_right(erasure: Erasure, dossier: Dossier, step: Step, entry: Entry, pin: Bar?) {
  require is_about(dossier, erasure), dossier.entries.get(step.id) == some(entry)
  require is_pin(pin, step.id, dossier, erasure.policy, erasure.today)
  require step.follows_bars(entry, pin, dossier, erasure.policy, erasure.today)

  claim erasure.leaves(step.id, step.after)

  touches_just_what_it_may(erasure, dossier, step.id, entry, pin)
  prove erasure.before.records.row(step.id) == some(entry.record)
  if erasure.may_touch(step.id) {
    prove (pin is not none) == erasure.is_pinned(step.id) by {
      pin_is_right(erasure, dossier, step.id, entry, pin)
    }

    prove every field in entry.record.fields {
      stands_for(
        bar_on(entry, field, pin, dossier, erasure.policy, erasure.today),
        erasure,
        step.id,
        field,
      )
    } by {
      bar_is_right(erasure, dossier, step.id, entry, pin, field)
    }

    // With each bar's meaning known, the three promises follow one by one.
    prove erasure.spares_enough(step.id, entry.record, step.after)
    prove erasure.erases_the_rest(step.id, entry.record, step.after)
    prove erasure.cuts_off_unless_needed(step.id, entry.record, step.after)  // This uses the pin.
  }
}

proof fn plan_is_right(erasure: Erasure, dossier: Dossier, plan: Plan) {
  require is_about(dossier, erasure), plan.customer == dossier.customer
  require plan.steps.map(step => step.id) == dossier.entries.keys()
  require every step in plan.steps { step.is_planned(dossier, erasure.policy, erasure.today) }

  claim plan.fulfills(erasure)

  prove every step in plan.steps { erasure.leaves(step.id, step.after) } by {
    entry = dossier.entries[step.id]
    prove every pin: Bar? {
      if is_pin(pin, step.id, dossier, erasure.policy, erasure.today)
          and step.follows_bars(entry, pin, dossier, erasure.policy, erasure.today) {
        erasure.leaves(step.id, step.after)
      }
    } by {
      step_is_right(erasure, dossier, step, entry, pin)
    }
  }
}
