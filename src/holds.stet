// A hold stops a record from being erased until an officer releases it. A record may have several.
import json { Json }
import ./records { RecordId }

pub type HoldId = distinct Int

pub fn label(id: HoldId) -> Text { "HOLD-{id}" }

// There's no free text, because a hold's ground goes into the log and the letter.
pub type Ground = litigation | tax_audit | official_order
pub Ground is Json

pub data Hold is Json { record: RecordId, ground: Ground }
