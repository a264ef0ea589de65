// The log of who did what. An event has only ids, counts and fixed words, and no place for a
// field's value.
import ./holds { Hold, HoldId }
import ./imports { Counts }
import ./plan { Tally }
import ./records { RecordId }
import ./requests { Method, RequestId }

pub type Event =
  | opened(request: RequestId, customer: RecordId)
  | checked(request: RequestId, method: Method, has_passed: Bool)
  | confirmed(request: RequestId, tally: Tally)
  | canceled(request: RequestId)
  | placed(id: HoldId, hold: Hold)
  | released(id: HoldId, hold: Hold)
  | imported(counts: Counts)

pub data Entry { at: Moment, officer: Text, event: Event }

pub spec fn Entry.places(self, id: HoldId) -> Bool { @event is :placed(placed, _) and placed == id }

pub fn Event.describe(self) -> Text {
  match self {
    :opened(request, customer) => "opened {requests.label(request)} for {customer}"
    :checked(request, method, has_passed) => {
      outcome = if has_passed { "passed" } else { "failed" }
      "checked the identity for {requests.label(request)} by {method.name}: {outcome}"
    }
    :confirmed(request, tally) =>
      "confirmed {requests.label(request)}: {tally.deleted} fields deleted, "
        + "{tally.blanked} blanked, {tally.restricted} restricted"
    :canceled(request) => "canceled {requests.label(request)}"
    :placed(id, hold) => "placed {holds.label(id)} on {hold.record} for {hold.ground.name}"
    :released(id, hold) => "released {holds.label(id)} on {hold.record}"
    :imported(counts) => "imported: {counts.added} records added, {counts.skipped} skipped, "
      + "{counts.blanked} links blanked, {counts.placed} holds placed"
  }
}
