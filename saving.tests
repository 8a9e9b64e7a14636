// Saves pins as JSON, which other tools may read and write before it's loaded.

import json
import ./buckets { Plan }
import ./lifecycle { load, save }
import ./pinning { with_price }

const tester: u64 = 1234567890123456789

fn saved_pins() -> Text {
  var plan = Plan.new([with_price()])
  for visitor in [tester, 6] { plan.pin("button", visitor, "blue") }
  save(plan.layers)
}

test "a pin's visitor is written in quotes, and read with or without them" {
  saved = saved_pins()
  expect saved.contains(`"visitor":"1234567890123456789"`) and saved.contains(`"visitor":"6"`)

  bare = saved.replace(`"1234567890123456789"`, "1234567890123456789").replace(`"6"`, "6")
  plan = Plan.new(load(each(saved, bare)))
  expect plan.version("button", tester) == "blue" and plan.version("button", 6) == "blue"
}

test "the last visitor is read, with or without quotes" {
  written = each(`"18446744073709551615"`, "18446744073709551615")
  plan = Plan.new(load(saved_pins().replace(`"6"`, written)))
  expect plan.version("button", 18446744073709551615) == "blue"
}

test "a pin that isn't of a visitor's number is refused" {
  written =
    each(`"18446744073709551616"`, `"-1"`, `"six"`, `""`, "18446744073709551616", "-1", "6.5")
  expect load(saved_pins().replace(`"6"`, written)) fails json.Error { .. }
}

test "a strict reader refuses a pin with a field that it doesn't know" {
  expect load(saved_pins().replace(`"6"`, `"6","until":1`)) fails json.Error { .. }
}
