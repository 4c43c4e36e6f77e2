fn bundle(name: Name, kind: BundleKind, percent_off: Percent, garment_names: List<Name>) -> Bundle {
  Bundle { name, kind, percent_off, garment_names }
}

fn sample_rack() -> Rack {
  var rack = Rack()
  rack.add_garment(Garment { name: "coat", price: 5000, floor: 3000, drop: 900 })
  rack.add_garment(Garment { name: "hat", price: 1005, floor: 800, drop: 100 })
  rack.add_garment(Garment { name: "scarf", price: 2000, floor: 500, drop: 100 })
  rack.add_bundle(bundle("winter", :repriced, 10, ["coat", "hat", "scarf"]))
  rack.add_bundle(bundle("outfit", :withdrawn, 20, ["scarf", "hat", "coat"]))
  rack
}

fn Rack.listing(self) -> Text {
  @offers().map(offer => "{offer.name} {offer.price}").join(", ")
}

test "prices fall by their drop, and stop at the floor" {
  var rack = sample_rack()
  expect rack.listing() == "coat 5000, hat 1005, scarf 2000, winter 7205, outfit 6404"
  _ = rack.issue_tick()
  expect rack.listing() == "coat 4100, hat 905, scarf 1900, winter 6215, outfit 5524"
  for _ in 0..100 { _ = rack.issue_tick() }
  expect rack.listing() == "coat 3000, hat 800, scarf 500, winter 4300, outfit 4300"
}

test "one sale withdraws one bundle and reprices another, until only one garment is left" {
  var rack = sample_rack()
  rack.sell(garment_set.only(0))
  expect rack.listing() == "hat 1005, scarf 2000, winter 2705"
  expect rack.names_of(rack.offers()[2].garments) == ["hat", "scarf"]
  rack.sell(garment_set.only(2))
  expect rack.listing() == "hat 1005"
}

test "a bundle needs a new name, and at least two different garments that are unsold" {
  var rack = sample_rack()
  rack.sell(garment_set.only(0))
  expect rack.add_bundle(bundle(each("hat", "winter"), :repriced, 0, [
    "hat", "scarf",
  ])) fails :exists
  expect rack.add_bundle(bundle("new", :repriced, 0, ["hat", "winter"])) fails :missing
  expect rack.add_bundle(bundle("new", :repriced, 0, ["hat", "scarf", "hat"])) fails :bad
  expect rack.add_bundle(bundle("new", :repriced, 0, ["hat"])) fails :bad
  expect rack.add_bundle(bundle("new", :repriced, 0, ["hat", "coat"])) fails :sold
  expect rack.add_garment(Garment { name: "winter", price: 1, floor: 1, drop: 1 }) fails :exists
}

test "a full rack at the highest prices takes no more" {
  var rack = Rack()
  price = terms.max_cents
  for i in 0..64 {
    rack.add_garment(Garment { name: "g{i}", price, floor: 0, drop: 1 })
  }

  names = rack.garments.map(garment => garment.name)
  for i in 0..20 { rack.add_bundle(bundle("b{i}", :withdrawn, 50, names)) }

  expect rack.add_garment(Garment { name: "more", price, floor: 0, drop: 1 }) fails :full
  expect rack.add_bundle(bundle("more", :withdrawn, 0, names)) fails :full
  expect rack.offers().size == 84 and rack.offers()[83].price == 32 * price
}

test "garments that are put back start again in their places, and their bundles return" {
  var rack = sample_rack()
  _ = rack.issue_tick()
  rack.sell(0b111)
  _ = rack.issue_tick()
  rack.put_back(["scarf"])
  expect rack.listing() == "scarf 2000"
  _ = rack.issue_tick()
  rack.put_back(["coat"])
  expect rack.listing() == "coat 5000, scarf 1900, winter 6210"
  rack.put_back(["hat"])
  expect rack.listing() == "coat 5000, hat 1005, scarf 1900, winter 7115, outfit 6324"
  for _ in 0..100 { _ = rack.issue_tick() }
  expect rack.listing() == "coat 3000, hat 800, scarf 500, winter 4300, outfit 4300"
}
