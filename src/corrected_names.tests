// An admin corrects the name of someone who has joined.
import calls { Seen }
import test_tabs { BrowserTab, css }
import server/scenarios { TestClient, anonymous, kill, start, wait }
import ./account
import ./account { signed_in }
import ./closing
import ./closing { close_through }
import ./helpers { hand_in, purchase, race, tell_story }
import ./history
import ./main { play }
import ./people
import ./people { Named, id_of, invited, name_is_taken, name_limits }
import ./state { UserName }
import ./statements

data Union { admin: TestClient, ngozi: TestClient, uche: TestClient }

fn found_union() -> Union {
  Union { ngozi: invited("Ngozi").0, uche: invited("Uche").0, admin: signed_in("admin") }
}

// Whoever has this login, as a form that was opened now would have them.
fn Union.seen(self, login: Str) -> Seen<Named> {
  id = id_of(@admin, login)
  person = @admin.send(Server.people.list()).first_where(it => it.id == id) else panic("not listed")
  Seen.of(Named { id, name: person.name })
}

fn Union.correct(self, login: Str, name: UserName) {
  @admin.send(Server.people.correct_name(@seen(login), name))
}

fn Union.names(self) -> List<Text> { @admin.send(Server.people.list()).map(it => it.name) }

// Oldest first.
fn news(reader: TestClient) -> List<Text> {
  reader.open_tab("/history").texts(css(".history p")).reversed()
}

fn Union.open_form(self, login: Str) -> BrowserTab {
  tab = @admin.open_tab("/people")
  tab.click("Change {login}@example.com")
  tab.click("Correct the name")
  tab
}

fn save(tab: BrowserTab, name: Str) {
  tab.type("Name", name)
  tab.click("Save")
}

test "a corrected name is the same account's, and frees the old one" with scenarios, test_tabs {
  play(() => {
    union = found_union()
    (hers, office) = (union.ngozi.open_tab("/account"), union.open_form("ngozi"))
    save(office, "Ngozi Okafor")
    expect office.count(css("dialog[open]")) == 0
    expect office.texts(css(".pair"))[1] == "Ngozi Okafor ngozi@example.com"
    expect office.texts(css(".role")) == ["Admin", "Member", "Member"]

    hers.reload()
    expect hers.texts(css("h1")) == ["Ngozi Okafor"]
    expect signed_in("ngozi").send(Server.account.me()).name == "Ngozi Okafor"

    his = union.uche.open_tab("/history")
    expect his.texts(css(".history p")) == ["Admin changed a name from Ngozi to Ngozi Okafor"]
    expect his.has_text(css(".history"), "Mar 1, 2027")
    expect not his.received_text().contains("@example.com")

    union.admin.send(Server.people.invite("Ngozi", "second@example.com", :member))
    expect union.names() == ["Admin", "Ngozi Okafor", "Uche", "Ngozi"]
  })
}

test "a name that's blank, too long or another's is refused with its reason"
    with scenarios, test_tabs {
  play(() => {
    union = found_union()
    union.admin.send(Server.people.invite("Chi", "chi@example.com", :member))
    union.admin.send(Server.people.set_disabled(id_of(union.admin, "uche"), true))
    refusals: [(Text, Text)] = [
      ("", name_limits), ("   ", name_limits), ("n".repeat(101), name_limits),
      (" ADMIN ", name_is_taken), ("chi", name_is_taken), ("Uche", name_is_taken),
    ]

    for (name, reason) in refusals {
      office = union.open_form("ngozi")
      save(office, name)
      expect office.is_visible(reason)
      office.close()
    }

    expect union.names() == ["Admin", "Ngozi", "Uche", "Chi"]
    expect news(union.ngozi) == ["Admin disabled Uche"]

    longest = each("n", "ọ").repeat(100)
    save(union.open_form("ngozi"), longest)
    expect union.names() == ["Admin", longest, "Uche", "Chi"]
  })
}

test "saving the same name makes no line, but changing its capitals does"
    with scenarios, test_tabs {
  play(() => {
    union = found_union()
    office = union.open_form("ngozi")
    expect office.value("Name") == "Ngozi"
    office.click("Save")
    expect office.count(css("dialog[open]")) == 0 and news(union.uche) == []

    save(union.open_form("ngozi"), "NGOZI")
    expect news(union.uche) == ["Admin changed a name from Ngozi to NGOZI"]
  })
}

test "a new name is cleaned before it's checked or saved" with scenarios, test_tabs {
  set_time_limit(2m)
  play(() => {
    (union, _) = (found_union(), invited("Obi"))
    refusals: [(Text, Text)] = [
      ("Obi\u{2800}", name_is_taken),
      ("\u{3164}", name_limits),
      ("\u{2800}", name_limits),
    ]
    for (name, reason) in refusals {
      office = union.open_form("ngozi")
      save(office, name)
      expect office.texts(css(".field-error")) == [reason]
      office.close()
    }

    for name in ["Ngozi ", "Ngozi\u{200b}"] { union.correct("ngozi", name) }
    expect union.names()[1] == "Ngozi" and news(union.uche) == []

    union.correct("ngozi", "\u{202e}ibO")
    expect union.names()[1] == "ibO"
    save(union.open_form("ngozi"), "  Ngọzị   Okafor ")
    expect union.names()[1] == "Ngọzị Okafor"
    expect news(union.uche)
      == ["Admin changed a name from Ngozi to ibO", "Admin changed a name from ibO to Ngọzị Okafor"]

    save(union.open_form("ngozi"), " {"n".repeat(100)}\u{200b} ")
    expect union.names()[1] == "n".repeat(100)
  })
}

test "a form whose name has changed since it opened saves nothing" with scenarios, test_tabs {
  play(() => {
    union = found_union()
    (first, second) = (union.open_form("ngozi"), union.open_form("ngozi"))
    save(first, "Ngozi Okafor")
    wait(5s)  // The list behind the second form follows the change.
    expect second.texts(css(".pair"))[1] == "Ngozi Okafor ngozi@example.com"

    save(second, each("Ngozi Eze", "Ngozi", "Ngozi Okafor"))
    expect second.is_visible(
      "This name has changed since you opened the form, so nothing was saved. Cancel, and open it again."
    )
    expect union.names()[1] == "Ngozi Okafor" and news(union.uche).size == 1

    second.click("Cancel")
    second.click("Change ngozi@example.com")
    second.click("Correct the name")
    expect second.value("Name") == "Ngozi Okafor"
    save(second, "Ngozi Eze")
    expect union.names()[1] == "Ngozi Eze"
  })
}

test "a correction whose reply is lost is saved once" with scenarios, test_tabs {
  play(() => {
    union = found_union()
    office = union.open_form("ngozi")
    office.set_network(:lost_reply(1), only: "/_calls/people/correct_name")
    save(office, "Ngozi Okafor")
    wait(1m)
    expect office.count(css("dialog[open]")) == 0 and news(union.uche).size == 1
  })
}

test "a correction is only offered to an admin, for those who have joined"
    with scenarios, test_tabs {
  play(() => {
    (union, (ada, _)) = (found_union(), invited("Ada", :treasurer))
    union.admin.send(Server.people.invite("Chi", "chi@example.com", :member))
    union.admin.send(Server.people.set_disabled(id_of(ada, "uche"), true))
    for (officer, is_admin) in [(copy union.admin, true), (ada, false)] {
      tab = officer.open_tab("/people")
      for login in ["admin", "ngozi", "uche", "ada", "chi"] {
        menu: Text = "Change {login}@example.com"
        if tab.is_visible(menu) { tab.click(menu) }
        expect (login, tab.is_visible("Correct the name")) == (login, is_admin and login != "chi")
        tab.press("escape")
      }
    }

    for person in [invited("Obi", :committee).0, copy union.ngozi, anonymous()] {
      expect person.open_tab("/people").count(css("table")) == 0
    }

    own = union.admin.open_tab("/people")
    own.click("Change admin@example.com")
    expect own.texts(css("[role=menuitem]")) == ["Correct the name"]
  })
}

test "only an admin corrects a name, and only once its owner has joined" with scenarios, test_tabs {
  play(() => {
    union = found_union()
    ((ada, _), (obi, _)) = (invited("Ada", :treasurer), invited("Obi", :committee))
    correcting = Server.people.correct_name(union.seen("ngozi"), "Ngozi Okafor")
    for person in [ada, obi, copy union.ngozi] {
      expect person.send(correcting) fails e and e.kind is :forbidden
    }

    expect anonymous().send(correcting) fails e and e.kind is :signed_out

    union.admin.send(Server.people.invite("Chi", "chi@example.com", :member))
    expect union.correct("chi", "Chika") fails e and e.message.contains("invite them again")
    nobody = Seen.of(Named { id: "no-such-id", name: "" })
    expect union.admin.send(Server.people.correct_name(nobody, "Chika")) fails e
      and e.kind is :not_found

    union.admin.send(Server.people.invite("Chika", "chi@example.com", :member))
    expect union.names() == ["Admin", "Ngozi", "Uche", "Ada", "Obi", "Chika"]
    expect news(union.uche)
      == ["Admin invited Ada as treasurer", "Admin invited Obi to the committee"]
  })
}

test "of two people who are given one name at once, only one gets it" with scenarios {
  play(() => {
    union = found_union()
    racing = [
      union.admin.new_call(Server.people.correct_name(union.seen("ngozi"), "Amaka")),
      union.admin.new_call(Server.people.correct_name(union.seen("uche"), "amaka")),
    ]

    winner = race(racing)
    expect union.names()[1..] == if winner == 0 { ["Amaka", "Uche"] } else { ["Ngozi", "amaka"] }
    expect union.uche.send(Server.history.recent(1)).lines.size == 1
  })
}

test "of two corrections of one name at once, only one is saved" with scenarios {
  play(() => {
    union = found_union()
    names: [UserName] = ["Ngozi Okafor", "Ngozi Eze"]
    racing =
      names.map(it => union.admin.new_call(Server.people.correct_name(union.seen("ngozi"), it)))
    winner = race(racing)
    expect union.names()[1] == names[winner]
    expect union.uche.send(Server.history.recent(1)).lines.size == 1
  })
}

test "an admin's own corrected name lasts, whatever ADMIN_NAME says" with scenarios, test_tabs {
  play(() => {
    union = found_union()
    save(union.open_form("admin"), "Emeka Nwosu")
    kill()
    start(["ADMIN_NAME=Chairman"])
    expect union.admin.send(Server.people.list()).map(it => (it.name, it.role))
      == [("Emeka Nwosu", :admin), ("Ngozi", :member), ("Uche", :member)]

    id = hand_in(union.admin, purchase("2027-01-10", 5_000, "Sand"))
    expect union.admin.open_tab("/expenses/{id}").has_text(css(".byline"), "Entered by Emeka Nwosu")
    expect news(union.admin) == [
      "Admin changed a name from Admin to Emeka Nwosu",
      "Emeka Nwosu handed in Sand, ₦5,000 paid on Jan 10, 2027",
    ]
  })
}

test "expenses go by the new names, while the history and statements keep the old ones"
    with scenarios, test_tabs {
  play(() => {
    (story, union) = (tell_story(), found_union())
    _ = close_through(story.ada, "2027-01-31")
    union.admin.send(Server.closing.reopen(1, "To check it"))
    (old_news, statement) = (news(story.obi), union.uche.send(Server.statements.get(1)))

    union.correct("obi", "Obi Eze")
    union.correct("ada", "Ada Nwosu")
    _ = hand_in(story.obi, purchase("2027-02-11", 5_000, "Sand"))
    union.correct("obi", "Ada")  // Even her old name doesn't make him the author of her lines.
    union.correct("admin", "Emeka")
    _ = close_through(story.ada, "2027-01-31")

    expect news(story.obi)
      == old_news + [
        "Admin changed a name from Obi to Obi Eze",
        "Admin changed a name from Ada to Ada Nwosu",
        "Obi Eze handed in Sand, ₦5,000 paid on Feb 11, 2027",
        "Admin changed a name from Obi Eze to Ada",
        "Admin changed a name from Admin to Emeka",
        "Ada Nwosu closed the books through Jan 31, 2027, in statement 2",
      ]
    expect union.uche.send(Server.statements.get(1)) == statement
    expect union.uche.send(Server.statements.list()).map(it => it.closed_by) == ["Ada Nwosu", "Ada"]

    tab = story.obi.open_tab("/expenses/{story.masons}")
    expect tab.texts(css(".byline")).all(it => it.ends_with("Entered by Ada"))
    expect tab.is_visible("by Ada Nwosu") and tab.texts(css(".history strong")) == ["Obi", "Ada"]
  })
}

test "someone who is disabled stays so, and whoever could enable them still can" with scenarios {
  play(() => {
    (union, (ada, _)) = (found_union(), invited("Ada", :treasurer))
    (uche_id, is_by_admin) = (id_of(ada, "uche"), each(false, true))
    officer = if is_by_admin { union.admin } else { ada }
    officer.send(Server.people.set_disabled(uche_id, true))
    var everyone = ada.send(Server.people.list())

    union.correct("uche", "Uche Okoro")
    everyone[2].name = "Uche Okoro"
    expect ada.send(Server.people.list()) == everyone
    expect anonymous().send(Server.account.sign_in("uche@example.com", "a-password")) fails _
    expect (ada.post_call(Server.people.set_disabled(uche_id, false)).status() == 403)
      == is_by_admin
  })
}
