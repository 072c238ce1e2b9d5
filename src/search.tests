// A member who finds nothing on Spending concludes that the expense isn't in the books.
import test_tabs { BrowserTab, css, wait }
import server/scenarios
import ../share/money { NairaAmount }
import ./helpers { accept, hand_in, open_books, purchase, transfer, Union }
import ./main { play }
import ./remittances

// Returns the descriptions of the expenses that are found.
fn search(tab: BrowserTab, words: Str) -> List<Text> {
  tab.type("Search", words)
  wait(1s)
  tab.texts(css("tbody .row-link"))
}

test "an amount finds its expense, with its sign or without" with scenarios, test_tabs {
  play(() => {
    Union { ada, obi, ngozi, .. } = open_books()
    accept(ada, hand_in(obi, purchase("2026-02-01", 250_000, "Cement")))
    accept(ada, hand_in(obi, purchase("2026-02-02", 90_000.50, "Sand")))
    accept(ada, hand_in(obi, purchase("2026-02-03", 12_000, "Wire fee of $7")))
    tab = ngozi.open_tab("/expenses")
    expect tab.texts(css("td strong")) == ["$8.00", "$60.00", "$166.67"]

    for words in ["$166.67", "₦250,000", "166.67", "250000", "250,000", "cement ₦250,000"] {
      expect (words, search(tab, words)) == (words, ["Cement"])
      expect tab.is_visible("1 accepted expense: ₦250,000, which cost $166.67")
    }

    expect search(tab, "₦90,000.50") == ["Sand"] and search(tab, "$60.00") == ["Sand"]
    expect search(tab, "$7") == ["Wire fee of $7"]
    expect search(tab, "$999.99") == [] and search(tab, "sand ₦250,000") == []
  })
}

test "an expense is found by what its row shows, alone or all together" (naira: NairaAmount)
    with scenarios, test_tabs {
  set_time_limit(2m)
  play(() => {
    Union { ada, obi, ngozi, .. } = open_books()
    _ = ada.send(Server.remittances.record(transfer("2026-01-05", 10_000_000, 100_000_000_000)))
    accept(ada, hand_in(obi, purchase("2026-02-01", naira, "Cement")))
    tab = ngozi.open_tab("/expenses")
    shown = tab.texts(css(`td:not([data-label="Drawn from"])`))
    expect shown.size == 5

    unsigned = shown.map(it => it.replace("$", "").replace("₦", ""))
    for words in shown + unsigned + [shown.join(" "), naira.text()] {
      expect (words, search(tab, words)) == (words, ["Cement"])
    }
  })
}
