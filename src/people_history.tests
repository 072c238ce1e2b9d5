// What members read of the changes to people's accounts.
import test_tabs { css }
import server/scenarios { TestClient }
import ./account { signed_in }
import ./helpers { transfer }
import ./main { play }
import ./people
import ./people { invited }
import ./remittances

data Union { admin: TestClient, ada: TestClient, ngozi: TestClient, obi_id: Text, ngozi_id: Text }

fn found_union() -> Union {
  (ada, _) = invited("Ada", :treasurer)
  (_, obi_id) = invited("Obi", :committee)
  (ngozi, ngozi_id) = invited("Ngozi")
  _ = ada.send(Server.remittances.record(transfer("2027-01-04", 1_000, 1_500_000)))
  Union { admin: signed_in("admin"), ada, ngozi, obi_id, ngozi_id }
}

// The lines that Ngozi reads after the three that the union began with, oldest first.
fn Union.news(self) -> List<Text> {
  lines = @ngozi.open_tab("/history").texts(css(".history p")).reversed()
  expect lines.size >= 3
    and lines[..3] == [
      "Admin invited Ada as treasurer",
      "Admin invited Obi to the committee",
      "Ada recorded $1,000.00 sent on Jan 4, 2027 as ₦1,500,000",
    ]
  lines[3..].list()
}

test "members read who was invited to a role, but not their address" with scenarios, test_tabs {
  play(() => {
    union = found_union()
    expect union.admin.send(Server.people.invite(" OBI ", "second@example.com", :committee)) fails _
    expect union.news() == []

    union.admin.send(Server.people.invite("Obi Eze", "second@example.com", :committee))
    expect union.news() == ["Admin invited Obi Eze to the committee"]
    tab = union.ngozi.open_tab("/history")
    expect tab.has_text(css(".history"), "Mar 1, 2027")
    expect tab.received_text().contains("Obi Eze") and not tab.received_text().contains("second@")
  })
}
