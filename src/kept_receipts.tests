// A receipt that members have seen stays in the history, once its acceptance is taken back.
import test_tabs { BrowserTab, css }
import server/scenarios { TestClient, anonymous, count_files_containing, kill, start, wait }
import ./books
import ./expenses
import ./helpers { accept, attach, hand_in_cement, open_books, purchase, seen_by, take_back, Union }
import ./main { play }
import ./receipts { pdf }

// The address of each receipt that the screen's history offers, from the top.
pub fn offered(reader: TestClient, screen: Str = "/history") -> List<Text> {
  tab = reader.open_tab(screen)
  var addresses = List<Text>()
  for number in 1..=tab.count(css(".history li")) {
    selector: Text = ".history li:nth-child({number}) .kept-receipt"
    if tab.count(css(selector)) > 0 { addresses.push(tab.attribute(css(selector), "href") else "") }
  }

  addresses
}

fn is_receipt(reader: TestClient, address: Str, words: Str) -> Bool {
  reader.get(address).bytes() == pdf(words).bytes
}

test "a take-back's line opens the receipt that had been accepted, for good"
    with scenarios, test_tabs {
  set_time_limit(2m)
  play(() => {
    Union { ada, obi, ngozi, .. } = open_books()
    id = obi.send(
      Server.expenses.hand_in(purchase("2027-01-10", 900_000, "Cement"), pdf("Receipt A"))
    )
    accept(ada, id)
    expect ngozi.send(Server.books.expense(id)).parts.map(it => it.amounts.dollars) == [600]
    take_back(ada, id)
    attach(obi, id, pdf("Receipt B"))
    expect ngozi.get("/receipts/{id}").status() == 404
    attach(obi, id, pdf("Receipt C"))
    expect ngozi.get("/receipts/{id}").status() == 404
    expect offered(ngozi) is [first] and is_receipt(ngozi, first, "Receipt A")

    accept(ada, id)
    expect is_receipt(ngozi, "/receipts/{id}", "Receipt C")
    expect offered(ngozi, screen: "/expenses/{id}") is [still]
      and is_receipt(ngozi, still, "Receipt A")

    take_back(ada, id)
    obi.send(Server.expenses.withdraw(seen_by(obi, id)))
    wait(2h)  // A file that no row holds is deleted in the background.
    kill()
    start([])
    [newer, older] = offered(ngozi) else panic("there are two take-backs")
    expect is_receipt(ngozi, older, "Receipt A") and is_receipt(ngozi, newer, "Receipt C")
    expect anonymous().get(older).status() == 401 and anonymous().get(newer).status() == 401
    expect ["A", "B", "C"].map(it => count_files_containing("Receipt {it}")) == [1, 0, 1]
  })
}

test "a take-back's line offers no receipt if none had been accepted" with scenarios, test_tabs {
  play(() => {
    Union { ada, obi, ngozi, .. } = open_books()
    id = hand_in_cement(obi)
    accept(ada, id)
    take_back(ada, id)
    attach(obi, id, pdf("Receipt A"))
    expect offered(ngozi) == [] and offered(obi) == []
  })
}
