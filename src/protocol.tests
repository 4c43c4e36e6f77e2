expect parse("GARMENT coat 5000 3000 500")
  == :manage(:add_garment(Garment { name: "coat", price: 5000, floor: 3000, drop: 500 }))

expect parse("SET suit 10 jacket trousers") is :manage(:add_bundle(Bundle { kind: :withdrawn, .. }))

expect parse("BUNDLE winter 10 coat hat") == :manage(:add_bundle(Bundle {
  name: "winter",
  kind: :repriced,
  percent_off: 10,
  garment_names: ["coat", "hat"],
}))

test "a malformed argument is refused" {
  line = each(
    "START now",
    "CLAIM 1 coat",
    "CLAIM -1 coat 50",
    "CLAIM 1 coat 64000000000001",
    "CLAIMS 1",
    "OWED ann",
    "BILL ann",
    "BILL Ann 0",
    "BILL ann -1",
    "BILL ann 0 0",
    "PAID",
    "PAID one",
    "UNPAID 1 -2",
    "UNPAID 1 9223372036854775808",
    "CANCEL",
    "CANCEL 1 3",
    "SELLER",
    "BUYER two words",
    "GARMENT coat 5000 3000",
    "GARMENT coat 5000 5001 1",
    "GARMENT coat 5000 -1 1",
    "GARMENT coat 50.00 30 1",
    "GARMENT coat 1000000000001 0 1",
    "GARMENT coat 99999999999999999999 0 1",
    "GARMENT Coat! 5000 3000 500",
    "BUNDLE winter",
    "BUNDLE winter 101 coat hat",
    "SET suit 10 jacket Trousers",
  )
  expect parse(line) fails :bad
}

test "a line that isn't a command is unknown" {
  expect parse(each("", "garment coat 2 1 1", "GET / HTTP/1.1")) fails :unknown
}

test "no line makes the parser panic" (line: List<u8>) {
  _ = parse(line) catch _ { return }
}
