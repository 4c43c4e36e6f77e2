import server/store

test "sales are listed a hundred at a time" {
  var sales: Sales = store.Table()
  for number in 1..=101 {
    sales.insert(number, Sale {
      rack: number,
      buyer: "ann",
      tick: 7,
      offer: "hat",
      price: 5,
      garments: ["hat"],
    })
  }

  first_page = sales_page(sales, 0)
  expect first_page.starts_with("OK 100\nSALE 1 ") and first_page.lines().size == 101
  expect sales_page(sales, 100) == "OK 1\nSALE 101 ann 7 hat 5 hat\n"
}
