// Why a command was refused. No message repeats what the client typed or a stored value.
import ./dataset { BadRecord }
import ./records { FieldName, Kind }
import ./requests { RequestId }

pub type Rejection =
  | unknown
  | usage(Text)
  | no_customer
  | no_record
  | no_hold
  | no_request
  | no_letter
  | exists(RequestId)
  | unverified
  | confirmed
  | closed
  | stale
  | early
  | uncovered(Kind, FieldName)
  | no_imports
  | bad_file(problem: Text)
  | bad_record(BadRecord)

pub fn Rejection.reply(self) -> Text { "ERR {@explain()}\n" }

pub fn Rejection.explain(self) -> Text {
  match self {
    :unknown => "unknown: there's no such command; HELP lists them"
    :usage(usage) => "usage: {usage}"
    :no_customer => "missing: there's no such customer"
    :no_record => "missing: there's no such record"
    :no_hold => "missing: there's no such hold"
    :no_request => "missing: there's no such request"
    :no_letter => "missing: there's no such letter"
    :exists(id) => "exists: this customer already has {requests.label(id)}"
    :unverified => "unverified: the customer's identity check has to pass first"
    :confirmed => "confirmed: the erasure has already been carried out"
    :stale => "stale: that isn't the code of today's plan; look at PLAN again"
    :early => "early: nothing more can be erased today"
    :closed => "closed: the request has ended"
    :uncovered(kind, field) => "policy: it doesn't say what to do with {kind.name}.{field}"
    :no_imports => "disabled: the server was started without --imports"
    :bad_file(problem) => "file: {problem}"
    :bad_record(bad) => "file: {bad}"
  }
}
