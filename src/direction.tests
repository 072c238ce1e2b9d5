// What someone types mustn't change the direction that the app's own words and figures read in.
import calls { Edit }
import test_tabs { css }
import server/scenarios { TestClient }
import ../share/entries { Words }
import ./books
import ./helpers { accept, hand_in, open_books, purchase }
import ./main { play }
import ./project
import ./project { Project }

fn name_project(treasurer: TestClient, name: Words, union: Words) {
  was = treasurer.send(Server.project.get())
  _ = treasurer.send(Server.project.rename(Edit.of(was, Project { name, union })))
}

test "a right-to-left override is saved, but turns nothing backward" with scenarios, test_tabs {
  play(() => {
    (ada, obi, ngozi) = open_books()
    bought = purchase("2026-02-01", 900_001, "Cement\u{202e}", "Eze\u{202e}")
    id = hand_in(obi, bought)
    accept(ada, id)
    expect ngozi.send(Server.books.expense(id)).purchase == bought

    tab = ngozi.open_tab("/history")
    expect tab.texts(css(".history p"))[0] == "Ada accepted Cement, ₦900,001 paid on Feb 1, 2026"
    tab.visit("/expenses/{id}")
    expect tab.texts(css("hgroup p")) == ["Paid to Eze on Feb 1, 2026 · Materials · Entered by Obi"]

    name_project(ada, "Town hall\u{202e}", "Our town union")
    tab.visit("/")
    tab.click("Copy a summary")
    expect tab.copied()?.lines()[0] == "Town hall, as of Mar 1, 2027"
  })
}
