// An erasure request, from its opening to its end.
import time
import server/store
import ./records { RecordId }
import ./rejection { Rejection }

pub type RequestId = distinct Int

pub fn label(id: RequestId) -> Text { "REQ-{id}" }

// How the customer's identity was checked. There's no free text, so that no passport number or
// e-mail address ends up in the log.
pub type Method = id_document | postident | account_login | email_reply

pub type Status =
  | unverified  // No identity check has been recorded.
  | failed      // The latest check failed.
  | verified    // The latest check passed.
  | retaining   // An erasure was confirmed, and some data has to stay for now.
  | done
  | canceled

pub type Request {
  pub readonly customer: RecordId,
  pub readonly opened: time.Date,
  pub readonly status: Status = :unverified,

  // Its erasures have all left traces, which those of earlier versions didn't.
  pub readonly is_traced: Bool = false,

  pub readonly intakes: Int = 0,                // How often it has taken imported records.
  pub readonly has_late_records: Bool = false,  // No letter accounts for them yet.
}

pub Request is store.Row

pub fn Request.new(customer: RecordId, opened: time.Date) -> Request {
  Request { customer, opened }
}

pub fn Request.is_active(self) -> Bool { @status is not :done | :canceled }

pub fn Request.is_confirmed(self) -> Bool { @status is :retaining | :done }

pub fn Request.record_check(edit self, has_passed: Bool) {
  claim if succeeds { (@status is :verified) == has_passed }

  @check_unconfirmed()
  @status = if has_passed { :verified } else { :failed }
}

pub fn Request.cancel(edit self) {
  @check_unconfirmed()
  @status = :canceled
  @has_late_records = false
}

pub fn Request.confirm(edit self, is_final: Bool) {
  @check_verified()
  if not @is_confirmed() { @is_traced = true }
  @status = if is_final { :done } else { :retaining }
  @has_late_records = false
}

pub fn Request.take_records(edit self, are_late: Bool) {
  @intakes += 1
  if not are_late { return }
  @has_late_records = true
  if @status is :done { @status = :retaining }
}

pub spec fn Request.awaits_letter(self) -> Bool {
  @has_late_records and @status is not :done | :canceled
}

// It's as it was, unless late records have reopened it.
pub spec fn Request.has_only_taken_records(self, was: Request) -> Bool {
  is_reopened = was.status is :done and @status is :retaining and @has_late_records
  @customer == was.customer
    and (@has_late_records or not was.has_late_records)
    and (@status == was.status or is_reopened)
}

// Fails unless an officer may see and erase the customer's records.
pub fn Request.check_verified(self) {
  match @status {
    :verified | :retaining => {}
    :unverified | :failed => fail Rejection.unverified
    :done | :canceled => fail Rejection.closed
  }
}

fn Request.check_unconfirmed(self) {
  match @status {
    :unverified | :failed | :verified => {}
    :retaining => fail Rejection.confirmed
    :done | :canceled => fail Rejection.closed
  }
}
