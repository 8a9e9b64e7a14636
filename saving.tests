// Saves pins as JSON, which other tools may read and write before it's loaded.

import json
import ./buckets { Pin, Plan }
import ./samples { Sketch, layers_of, load, save, with_price }

const tester: u64 = 1234567890123456789

fn saved_pins() -> Text {
  var plan = Plan.new([with_price()])
  for visitor in [tester, 6] { plan.pin("button", visitor, "blue") }
  save(plan.layers)
}

test "a pin's visitor is written in quotes, and read with or without them" {
  saved = saved_pins()
  expect saved.contains(`"visitor":"1234567890123456789"`) and saved.contains(`"visitor":"6"`)

  bare = saved.replace(`"1234567890123456789"`, "1234567890123456789").replace(`"6"`, "6")
  plan = Plan.new(load(each(saved, bare)))
  expect plan.version("button", tester) == "blue" and plan.version("button", 6) == "blue"
}

test "the last visitor is read, with or without quotes" {
  written = each(`"18446744073709551615"`, "18446744073709551615")
  plan = Plan.new(load(saved_pins().replace(`"6"`, written)))
  expect plan.version("button", 18446744073709551615) == "blue"
}

test "a pin that isn't of a visitor's number is refused" {
  written =
    each(`"18446744073709551616"`, `"-1"`, `"six"`, `""`, "18446744073709551616", "-1", "6.5")
  expect load(saved_pins().replace(`"6"`, written)) fails json.Error { .. }
}

test "a strict reader refuses a pin with a field that it doesn't know" {
  expect load(saved_pins().replace(`"6"`, `"6","until":1`)) fails json.Error { .. }
}

// Holds every number as a float, as JavaScript and many JSON tools do.
fn round_numbers(edit tree: json.Tree) {
  match edit tree {
    :number(number) => tree = json.from_float(number.float() else panic("saved numbers are finite"))
    :list(items) => for edit item in items { round_numbers(edit item) }
    :object(fields) => fields.edit_each((_, value) => round_numbers(edit value))
    :null | :bool(_) | :text(_) => {}
  }
}

test "any layers with any pins are the same after a tool that rounds numbers has written them" (
  sketches: [Sketch; 2],
  testers: Set<u64>,
) {
  var layers = layers_of(sketches) + [with_price()]
  for visitor in testers {
    layers[2].experiments[2].pins.push(Pin { visitor, version: "draft" })
  }

  var tree = json.parse(save(layers)).tree()
  round_numbers(edit tree)
  expect load(tree.json()) == layers
}
