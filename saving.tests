// Saves layers and loads them again. Other tools may read and write them meanwhile, and an older
// copy of the package may have written them.

import bytes
import codec
import json
import ./buckets { Experiment, Overlap, Pin, Plan, Tie }
import ./samples {
  Saved, Sketch, banner_counts, button_counts, checkout, counts, even, layers_of, load, save,
  search_with_ranking, shop, shown, span, with_price,
}

test "a widened plan can be saved and loaded" (visitor: u64) {
  var plan = Plan.new(shop())
  plan.widen("button", 52.25)
  loaded = Plan.new(json.decode<Saved>(save(plan.layers)).layers)
  expect shown(loaded, visitor) == shown(plan, visitor)
}

test "a stopped experiment is still stopped, and holds its spans, once it's saved and loaded" {
  var first = Plan.new([checkout()])
  first.stop("button")
  var layers = load(save(first.layers))
  var plan = Plan.new(layers)
  expect plan.layers[0].experiments[0].state == :stopped
  expect counts(plan) == Map.of_pairs(banner_counts)
  plan.resume("button")
  expect counts(plan) == Map.of_pairs(button_counts + banner_counts)

  layers[0].experiments.push(Experiment {
    name: "price",
    salt: "price-2027-02",
    traffic: [span(10, 15)],
    versions: even("low", "high"),
  })

  expect Plan.new(layers) fails :overlap(Overlap { first: "button", second: "price", at: 10 })
}

test "a strict reader refuses a misspelled weight or state" {
  saved = save([checkout()])
  (right, wrong) = each(("weight", "wieght"), ("state", "stat"))
  expect load(saved) == [checkout()]
  expect load(saved.replace(right, wrong)) fails json.Error { .. }
}

// The package wrote this before experiments had states.
const saved_without_states = `{"layers":[{"name":"checkout","salt":"checkout-2027","experiments":[`
  + `{"name":"button","salt":"button-2027-01","traffic":[{"from":0.00,"to":20.00}],`
  + `"versions":[{"name":"blue","weight":3},{"name":"green","weight":1}]},`
  + `{"name":"banner","salt":"banner-2027-01","traffic":[{"from":20.00,"to":50.00}],`
  + `"versions":[{"name":"text","weight":1},{"name":"photo","weight":1}]}]}]}`

test "layers that were saved without states have every experiment running" {
  plan = Plan.new(load(saved_without_states))
  expect plan.layers == [checkout()] and counts(plan) == Map.of_pairs(button_counts + banner_counts)
}

// The package wrote this before experiments had pins.
const saved_without_pins = `{"layers":[{"name":"checkout","salt":"checkout-2027","experiments":[`
  + `{"name":"button","salt":"button-2027-01","traffic":[{"from":0.00,"to":20.00}],`
  + `"versions":[{"name":"blue","weight":3},{"name":"green","weight":1}],"state":"running"},`
  + `{"name":"banner","salt":"banner-2027-01","traffic":[{"from":20.00,"to":50.00}],`
  + `"versions":[{"name":"text","weight":1},{"name":"photo","weight":1}],"state":"running"}]}]}`

test "layers that were saved without pins have none" {
  plan = Plan.new(load(saved_without_pins))
  expect plan.layers == [checkout()] and counts(plan) == Map.of_pairs(button_counts + banner_counts)
}

test "the last visitor's pin is saved and loaded exactly, and checked" {
  var first = Plan.new([checkout()])
  first.pin("button", 18446744073709551615, "green")
  saved = save(first.layers)
  plan = Plan.new(load(saved))
  expect shown(plan, 18446744073709551615) == ["button=green"]
  expect shown(plan, 18446744073709551614) == []

  written = `{"visitor":"18446744073709551615","version":"green"}`
  changed = saved.replace(written, written.replace("green", "red"))
  expect Plan.new(load(changed)) fails :unknown_version("red")
  last_tie = Tie { visitor: 18446744073709551615, experiment: "button" }
  doubled = saved.replace(written, "{written},{written}")
  expect Plan.new(load(doubled)) fails :already_pinned(last_tie)
}

test "a visitor's pins in two layers are loaded, and retiring one experiment leaves the other's" {
  var first = Plan.new([with_price(), search_with_ranking()])
  first.pin("ranking", 6, "new")
  first.pin("price", 6, "draft")
  expect shown(first, 6) == ["price=draft", "ranking=new"]

  first.stop("price")
  var plan = Plan.new(load(save(first.layers)))
  expect shown(plan, 6) == ["ranking=new"]
  plan.retire("price")
  expect shown(plan, 6) == ["button=green", "ranking=new"]
  expect plan.layers[1].experiments[0].pins == [Pin { visitor: 6, version: "new" }]
}

// Users have layers in these two forms, so they mustn't change.
const stopped_as_json = `{"layers":[{"name":"checkout","salt":"checkout-2027","experiments":[`
  + `{"name":"button","salt":"button-2027-01","traffic":[{"from":0.00,"to":20.00}],`
  + `"versions":[{"name":"blue","weight":3},{"name":"green","weight":1}],"state":"stopped",`
  + `"pins":[{"visitor":"18446744073709551615","version":"green"}]}]}]}`

const stopped_as_hex = "81e81ea103df303f788fb548636865636b6f7574a106df304433c74a1a988fb5f8d74662"
  + "7574746f6ea102610ab81519d00700c0ac9da202df3019ce44626c75650345677265656e"
  + "014e627574746f6e2d323032372d3031618271bae6e81fffffffffffffffff4567726565"
  + "6e4d636865636b6f75742d32303237"

test "a stopped experiment with a pin is saved as just this JSON and these bytes, and both load" {
  var button_alone = checkout()
  button_alone.experiments.truncate(1)
  var first = Plan.new([button_alone])
  first.pin("button", 18446744073709551615, "green")
  first.stop("button")
  expect save(first.layers) == stopped_as_json
  expect codec.hex(bytes.encode(Saved { layers: first.layers })) == stopped_as_hex

  written = codec.from_hex(stopped_as_hex) else panic("it's hexadecimal")
  decoded = bytes.try_decode<Saved>(written) else panic("saved bytes can be read")
  var plan = Plan.new(each(load(stopped_as_json), decoded.layers))
  plan.resume("button")
  expect shown(plan, 18446744073709551615) == ["button=green"]
  expect shown(plan, 18446744073709551614) == []
}

const tester: u64 = 1234567890123456789

fn saved_pins() -> Text {
  var plan = Plan.new([with_price()])
  for visitor in [tester, 6] { plan.pin("button", visitor, "blue") }
  save(plan.layers)
}

test "a pin's visitor is written in quotes, and read with or without them" {
  saved = saved_pins()
  expect saved.contains(`"visitor":"1234567890123456789"`) and saved.contains(`"visitor":"6"`)

  bare = saved.replace(`"1234567890123456789"`, "1234567890123456789").replace(`"6"`, "6")
  plan = Plan.new(load(each(saved, bare)))
  expect plan.version("button", tester) == "blue" and plan.version("button", 6) == "blue"
}

test "the last visitor is read, with or without quotes" {
  written = each(`"18446744073709551615"`, "18446744073709551615")
  plan = Plan.new(load(saved_pins().replace(`"6"`, written)))
  expect plan.version("button", 18446744073709551615) == "blue"
}

test "a pin that isn't of a visitor's number is refused" {
  written =
    each(`"18446744073709551616"`, `"-1"`, `"six"`, `""`, "18446744073709551616", "-1", "6.5")
  expect load(saved_pins().replace(`"6"`, written)) fails json.Error { .. }
}

test "a strict reader refuses a pin with a field that it doesn't know" {
  expect load(saved_pins().replace(`"6"`, `"6","until":1`)) fails json.Error { .. }
}

// Holds every number as a float, as JavaScript and many JSON tools do.
fn round_numbers(edit tree: json.Tree) {
  match edit tree {
    :number(number) => tree = json.from_float(number.float() else panic("saved numbers are finite"))
    :list(items) => for edit item in items { round_numbers(edit item) }
    :object(fields) => fields.edit_each((_, value) => round_numbers(edit value))
    :null | :bool(_) | :text(_) => {}
  }
}

test "any layers with any pins are the same after a tool that rounds numbers has written them" (
  sketches: [Sketch; 2],
  testers: Set<u64>,
) {
  var layers = layers_of(sketches) + [with_price()]
  for visitor in testers {
    layers[2].experiments[2].pins.push(Pin { visitor, version: "draft" })
  }

  var tree = json.parse(save(layers)).tree()
  round_numbers(edit tree)
  expect load(tree.json()) == layers
}
