// What several modules' tests start from.
import json
import time
import ./dataset { Dataset }
import ./policy { Policy }
import ./state { State }

pub const dataset_file: [u8] = embed "../sample/dataset.json"
pub const policy_file: [u8] = embed "../sample/policy.json"

pub fn sample_policy() -> Policy {
  json.try_decode<Policy>(policy_file.utf8_lossy()) else panic("the sample policy is valid")
}

pub fn sample_state() -> State {
  given = json.try_decode<Dataset>(dataset_file.utf8_lossy()) else panic("the sample is valid")
  var state = State.new()
  state.load(given.to_records() catch _ { panic("the sample is valid") }, given.holds)
  state
}

pub fn day(text: Str) -> time.Date { time.Date.parse(text) else panic("that's a date") }
