// A shop assigns a few visitors, widens an experiment, and audits its plan before and after someone
// copies a salt.

import buckets { Experiment, Layer, Plan, Span, Version }
import buckets/audit

fn shop_layers() -> List<Layer> {
  button = Experiment {
    name: "button",
    salt: "button-2027-01",
    traffic: [Span { from: 0, to: 20 }],
    versions: [Version { name: "blue" }, Version { name: "green" }],
  }

  shipping = Experiment {
    name: "shipping",
    salt: "shipping-2027-01",
    traffic: [Span { from: 20, to: 50 }],
    versions: [Version { name: "paid", weight: 3 }, Version { name: "free", weight: 1 }],
  }

  banner = Experiment {
    name: "banner",
    salt: "banner-2027-01",
    traffic: [Span { from: 0, to: 100 }],
    versions: [Version { name: "photo" }, Version { name: "video" }],
  }

  [
    Layer { name: "checkout", salt: "checkout-2027", experiments: [button, shipping] },
    Layer { name: "home", salt: "home-2027", experiments: [banner] },
  ]
}

fn print_visitors(plan: Plan) {
  for visitor in u64(1)..=6 {
    groups = plan.assign(visitor).map(entry => "{entry.experiment}={entry.version}")
    Console.print("  visitor {visitor}: {groups.join(", ")}")
  }
}

fn main() {
  var plan = Plan.new(shop_layers())
  Console.print("With the button test at 20%:")
  print_visitors(plan)

  plan.widen("button", 70)
  Console.print("At 70%, more visitors enter, and nobody moves:")
  print_visitors(plan)

  plan.widen("button", 80) catch refusal { Console.print("At 80%: {refusal}") }

  options = audit.Options { visitors: 20_000 }
  Console.print("\nThe audit: {audit.run(plan, options)}")

  var careless = shop_layers()
  careless[1].experiments[0].salt = "button-2027-01"
  Console.print("With a copied salt: {audit.run(Plan.new(careless), options)}")

  weak =
    audit.run_with_mixer(plan, options, (visitor, key) => (visitor +% key) *% 0x9e37_79b9_7f4a_7c15)
  Console.print("With a mixer that only multiplies once: {weak}")
}
