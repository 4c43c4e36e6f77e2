import server/store
import ./terms { Price }

// Picks out the sales and cancellations from what a watcher was sent, for other modules' tests.
pub fn events_in(news: Str) -> List<Text> {
  news.lines()
    .filter(line => line.starts_with("SOLD") or line.starts_with("CANCELED"))
    .map(line => line)
}

test "sales are listed a hundred at a time" {
  var sales: Sales = store.Table()
  for number in 1..=101 {
    sales.insert(number, Sale {
      rack: number,
      buyer: "ann",
      tick: 7,
      offer: "hat",
      price: 5,
      garments: ["hat"],
    })
  }

  first_page = sales_page(sales, 0)
  expect first_page.starts_with("OK 100\nSALE 1 ") and first_page.lines().size == 101
  expect sales_page(sales, 100) == "OK 1\nSALE 101 ann 7 hat 5 hat\n"
}

// Each sale is of a hat, from a rack of its own.
fn hat_sales(winners: [(Name, Price)]) -> Sales {
  var sales: Sales = store.Table()
  for at, (buyer, price) in winners {
    sales.insert(at + 1, Sale { rack: at, buyer, tick: 7, offer: "hat", price, garments: ["hat"] })
  }

  sales
}

test "debts are listed in byte order, even those of nothing" {
  sales = hat_sales([("b", 1), ("a_", 2), ("aa", 3), ("a", 0), ("a9", 5), ("a-", 6), ("a_", 7)])
  expect debts(sales)
    == "OK 6\nOWES a 0 1\nOWES a- 6 1\nOWES a9 5 1\nOWES a_ 9 2\nOWES aa 3 1\nOWES b 1 1\n"
  expect bill_page(sales, "a", 0) == "OK 1 0\nDUE 4 a 7 hat 0 hat\n"
}

test "a debt is exact, however large it is" {
  sales = hat_sales(List.filled_by(2_000, _ => ("ann", 63_999_999_999_999)))
  expect debts(sales) == "OK 1\nOWES ann 127999999999998000 2000\n"
  expect bill_page(sales, "ann", 2_000) == "OK 0 127999999999998000\n"
}
