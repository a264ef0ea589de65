// What several modules' tests start from.
import json
import time
import ./policy { Policy }

pub const dataset_file: [u8] = embed "../sample/dataset.json"
pub const policy_file: [u8] = embed "../sample/policy.json"

pub fn sample_policy() -> Policy {
  json.try_decode<Policy>(policy_file.utf8_lossy()) else panic("the sample policy is valid")
}

pub fn day(text: Str) -> time.Date { time.Date.parse(text) else panic("that's a date") }
