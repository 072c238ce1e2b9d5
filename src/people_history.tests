// What members read of the changes to people's accounts.
import tasks
import test_tabs { css }
import server/scenarios { kill, start }
import ../share/roles { Role }
import ./account
import ./account { signed_in }
import ./helpers { open_books }
import ./history
import ./main { play }
import ./people
import ./people { id_of }

test "members read who was invited to a role, but not their address" with scenarios, test_tabs {
  play(() => {
    union = open_books()
    expect union.admin.send(Server.people.invite(" OBI ", "second@example.com", :committee)) fails _
    expect union.news() == []

    union.admin.send(Server.people.invite("Obi Eze", "second@example.com", :committee))
    expect union.news() == ["Admin invited Obi Eze to the committee"]
    tab = union.ngozi.open_tab("/history")
    expect tab.has_text(css(".history"), "Mar 1, 2027")
    expect tab.received_text().contains("Obi Eze") and not tab.received_text().contains("second@")
  })
}

test "a line keeps the name that an invitee had then" with scenarios, test_tabs {
  play(() => {
    union = open_books()
    for _ in 0..2 {
      union.admin.send(Server.people.invite("Chi", "chi@example.com", :committee))
    }

    expect union.news() == ["Admin invited Chi to the committee"]

    union.ada.send(Server.people.invite("Chike", "chi@example.com", :member))
    union.admin.send(Server.people.withdraw(id_of(union.admin, "chi")))
    expect union.news() == [
      "Admin invited Chi to the committee",
      "Ada renamed Chi to Chike, who is still on the committee",
      "Admin canceled the invitation of Chike",
    ]
  })
}

test "a plain member's invitation has no line, until it's given a role" with scenarios, test_tabs {
  play(() => {
    union = open_books()
    for name in ["Ujo", "Uju"] {
      union.ada.send(Server.people.invite(name, "uju@example.com", :member))
    }

    union.ada.send(Server.people.withdraw(id_of(union.ada, "uju")))
    union.ada.send(Server.people.invite("Eze", "eze@example.com", :member))
    expect union.news() == []

    union.admin.send(Server.people.invite("Ezenwa", "eze@example.com", :treasurer))
    union.admin.send(Server.people.invite("Eze", "eze@example.com", :admin))
    expect union.news() == [
      "Admin changed the role of Ezenwa from Member to Treasurer",
      "Admin renamed Ezenwa to Eze, who is still a treasurer",
      "Admin changed the role of Eze from Treasurer to Admin",
    ]
  })
}

test "each change of role has a line, with the old role and the new" with scenarios, test_tabs {
  play(() => {
    union = open_books()
    ngozi_id = id_of(union.admin, "ngozi")
    for role in [Role.treasurer, :member, :member] {
      union.admin.send(Server.people.set_role(ngozi_id, role))
    }

    expect union.ada.send(Server.people.set_role(ngozi_id, :treasurer)) fails e
      and e.kind is :forbidden
    expect union.news() == [
      "Admin changed the role of Ngozi from Member to Treasurer",
      "Admin changed the role of Ngozi from Treasurer to Member",
    ]
  })
}

test "two officers who disable someone at once make one line" with scenarios {
  play(() => {
    union = open_books()
    obi_id = id_of(union.admin, "obi")
    officers = [copy union.ada, copy union.admin]
    simulate(only: [], () => {
      _ = tasks.map_index(2, i => officers[i].send(Server.people.set_disabled(obi_id, true)))
      expect union.ngozi.send(Server.history.of_one(obi_id)).map(it => it.event)
        == [:account("Obi", :invited(:committee)), :account("Obi", :disabled)]
    })
  })
}

test "a treasurer can't enable someone whom an admin disabled" with scenarios, test_tabs {
  play(() => {
    union = open_books()
    obi_id = id_of(union.admin, "obi")
    for is_disabled in [true, false] {
      union.ada.send(Server.people.set_disabled(obi_id, is_disabled))
    }

    union.admin.send(Server.people.set_disabled(obi_id, true))
    reason = "Only an admin can do that, since an admin disabled this account, or there's no record of who did."
    desk = union.ada.open_tab("/people")
    desk.click("Change obi@example.com")
    desk.click("Enable")
    expect desk.has_text(css("body"), reason)

    enabling = Server.people.set_disabled(obi_id, false)
    union.ada.send(Server.people.set_disabled(obi_id, true))
    expect union.ada.send(enabling) fails e and e.message == reason
    kill()
    start([])
    expect union.ada.send(enabling) fails e and e.message == reason

    union.admin.send(enabling)
    expect signed_in("obi").send(Server.account.me()).name == "Obi"
    expect union.news()
      == ["Ada disabled Obi", "Ada enabled Obi", "Admin disabled Obi", "Admin enabled Obi"]
  })
}
