import tasks
import test_tabs { css, open_tab }
import server/scenarios { TestClient, anonymous, checkpoint, kill, start, wait }
import ../share/roles { Role }
import ./account
import ./account { mailed_code, signed_in }
import ./helpers { race, transfer }
import ./history
import ./main { play, play_with }
import ./people
import ./remittances
import ./reset

// Returns someone whom the admin has invited, and their account's id.
pub fn invited(name: Str, role: Role = :member) -> (TestClient, Text) {
  (admin, since) = (signed_in("admin"), checkpoint())
  admin.send(Server.people.invite(name, "{name.lower_ascii()}@example.com", role))
  anonymous().send(Server.reset.set_password(mailed_code(name, since), "a-password"))
  (signed_in(name), id_of(admin, name))
}

pub fn id_of(staff: TestClient, name: Str) -> Text {
  everyone = staff.send(Server.people.list())
  copy (everyone.first_where(it => it.email == "{name.lower_ascii()}@example.com")
    else panic("not listed")).id
}

test "an admin invites someone as treasurer, demotes them, and disables them"
    with scenarios, test_tabs {
  play(() => {
    (office, since) = (signed_in("admin").open_tab("/"), checkpoint())
    office.click("People")
    office.click("Invite someone")
    office.type("Their name", "ann")
    office.type("Their email", "ann@example.com")
    office.type("Their role", "treasurer")
    office.click("Invite")
    anonymous().send(Server.reset.set_password(mailed_code("ann", since), "a-password"))

    ann = signed_in("ann")
    expect ann.send(Server.people.list()).size == 2
    office.click("Change ann@example.com")
    office.click("Change role to Member")
    expect ann.send(Server.people.list()) fails e and e.kind is :forbidden
    office.click("Change ann@example.com")
    office.click("Disable")
    expect ann.send(Server.people.list()) fails e and e.kind is :signed_out
  })
}

test "a treasurer can't give a role, or change their equals or an admin" with scenarios {
  play(() => {
    ((ann, _), _) = (invited("ann", :treasurer), invited("bo", :treasurer))
    inviting = Server.people.invite("cy", "cy@example.com", :treasurer)
    expect ann.send(inviting) fails e and e.kind is :forbidden
    for person in ann.send(Server.people.list()) {
      expect ann.send(Server.people.set_disabled(person.id, true)) fails e and e.kind is :forbidden
    }
  })
}

test "an admin can disable another, even the first, but not themselves" with scenarios {
  play(() => {
    ((ann, ann_id), first) = (invited("ann", :admin), signed_in("admin"))
    ann.send(Server.people.set_disabled(id_of(ann, "admin"), true))
    expect first.send(Server.people.list()) fails e and e.kind is :signed_out
    expect ann.send(Server.people.set_disabled(ann_id, true)) fails e and e.kind is :forbidden
  })
}

test "inviting someone again corrects their name, but only until they've joined" with scenarios {
  play(() => {
    (ada, _) = invited("Ada", :treasurer)
    ada.send(Server.people.invite("Ujo", "uju@example.com", :member))
    wait(1m)
    (uju, uju_id) = invited("Uju")
    expect uju.send(Server.account.me()).name == "Uju"

    officer = each(ada, signed_in("admin"))
    expect officer.send(Server.people.invite("Thief", "uju@example.com", :member)) fails _
    expect officer.send(Server.people.withdraw(uju_id)) fails _
    expect uju.send(Server.account.me()).name == "Uju"
  })
}

test "a canceled invitation frees its address" with scenarios {
  play(() => {
    (ada, _) = invited("Ada", :treasurer)
    ada.send(Server.people.invite("Ujo", "uju@example.com", :member))
    ada.send(Server.people.withdraw(id_of(ada, "uju")))
    expect ada.send(Server.people.list()).map(it => it.name) == ["Admin", "Ada"]
    wait(1m)
    expect invited("Uju").0.send(Server.account.me()).name == "Uju"
  })
}

test "a treasurer who sends an invitation again doesn't take away its role" with scenarios {
  play(() => {
    ((ada, _), admin) = (invited("Ada", :treasurer), signed_in("admin"))
    admin.send(Server.people.invite("Obi", "obi@example.com", :committee))
    (officer, role) = each((ada, Role.committee), (copy admin, Role.member))
    officer.send(Server.people.invite("Obi", "obi@example.com", :member))
    expect admin.send(Server.people.list()).first_where(it => it.name == "Obi")?.role == role
  })
}

pub const name_is_taken =
  "Another account has that name. Add a surname, so that members can tell them apart."

pub const name_limits = "Enter a name of up to 100 characters."

test "an invitee's name is cleaned before it's checked or saved" with scenarios, test_tabs {
  play(() => {
    ((ada, _), _, since) = (invited("Ada", :treasurer), invited("Obi"), checkpoint())
    refusals: [(Text, Text)] = [("Obi\u{2800}", name_is_taken), ("\u{3164}", name_limits)]
    for (name, reason) in refusals {
      expect ada.send(Server.people.invite(name, "chi@example.com", :member)) fails e
        and e.message == reason
    }

    wait(1m)
    expect since.outgoing_calls("MAIL").is_empty()

    ada.send(Server.people.invite(" Chi  Eze ", "chi@example.com", :member))
    expect ada.send(Server.people.list()).map(it => it.name) == ["Admin", "Ada", "Obi", "Chi Eze"]
    expect ada.open_tab("/people").texts(css(".pair"))[2] == "Chi Eze chi@example.com"
  })
}

test "a second Obi can't be invited, even once the first is disabled" with scenarios, test_tabs {
  play(() => {
    ((_, obi_id), admin) = (invited("Obi", :committee), signed_in("admin"))
    if each(false, true) { admin.send(Server.people.set_disabled(obi_id, true)) }
    (office, since) = (admin.open_tab("/people"), checkpoint())
    office.click("Invite someone")
    office.type("Their name", " OBI ")
    office.type("Their email", "second@example.com")
    office.type("Their role", "committee")
    office.click("Invite")
    expect office.is_visible(name_is_taken)
    wait(1m)
    expect since.outgoing_calls("MAIL").is_empty() and admin.send(Server.people.list()).size == 2

    office.type("Their name", "Obi Eze")
    office.click("Invite")
    _ = mailed_code("second", since)
  })
}

test "no invitation takes the name of any other account" with scenarios {
  play(() => {
    ((ada, _), admin) = (invited("Ada", :treasurer), signed_in("admin"))
    admin.send(Server.people.set_disabled(invited("Ngozi").1, true))
    admin.send(Server.people.invite("Chi Eze", "chi@example.com", :committee))
    admin.send(Server.people.invite("Uju", "uju@example.com", :member))
    everyone = admin.send(Server.people.list())
    officer = each(ada, copy admin)
    for name in ["admin", "ADA", " Ngozi", "chi   eze "] {
      for email in ["new@example.com", "uju@example.com"] {
        expect officer.send(Server.people.invite(name, email, :member)) fails e
          and e.message == name_is_taken
      }
    }

    expect admin.send(Server.people.list()) == everyone
    officer.send(Server.people.invite("UJU", "uju@example.com", :member))
    officer.send(Server.people.withdraw(id_of(admin, "chi")))
    officer.send(Server.people.invite("Chi Eze", "new@example.com", :member))
  })
}

test "of two officers who give out one name at once, only one does" with scenarios {
  play(() => {
    (ada, admin) = (invited("Ada", :treasurer).0, signed_in("admin"))
    _ = race([
      ada.new_call(Server.people.invite("Chi", "chi-0@example.com", :member)),
      admin.new_call(Server.people.invite("Chi", "chi-1@example.com", :member)),
    ])
  })
}

test "an admin whom the settings add takes the first free number" with scenarios {
  play(() => {
    signed_in("admin").send(Server.people.invite("admin  3", "three@example.com", :member))
    for (account, name) in [("second", "Admin 2"), ("third", "Admin 4")] {
      start(["ADMIN_EMAIL={account}@example.com"])
      expect signed_in(account).send(Server.account.me()).name == name
    }
  })
}

test "ADMIN_NAME names the first admin, and doesn't rename them later" with scenarios {
  play_with(["ADMIN_NAME=Uche Okoro"], () => {
    admin = signed_in("admin")
    _ = admin.send(Server.remittances.record(transfer("2027-01-04", 1_000, 1_500_000)))
    start(["ADMIN_NAME=Someone Else"])
    expect admin.send(Server.history.recent(1)).lines.map(it => it.by) == ["Uche Okoro"]
  })
}

test "ADMIN_NAME is cleaned, and may be blank, or too long to take a number" with scenarios {
  (setting, first, second): (Text, Text, Text) = each(
    ("", "Admin", "Admin 2"),
    ("  ", "Admin", "Admin 2"),
    ("\u{3164}\u{2800}", "Admin", "Admin 2"),
    ("\u{202e}Uche  Okoro\u{2800}", "Uche Okoro", "Uche Okoro 2"),
    ("ọ".repeat(100), "ọ".repeat(100), "ọ".repeat(98) + " 2"),
    ("ọ".repeat(97) + " Jr\u{200b}", "ọ".repeat(97) + " Jr", "ọ".repeat(97) + " 2"),
  )
  play_with(["ADMIN_NAME={setting}"], () => {
    start(["ADMIN_EMAIL=second@example.com"])
    expect signed_in("second").send(Server.people.list()).map(it => it.name) == [first, second]
  })
}

test "the server starts with an ADMIN_NAME of 100 letters, but not of 101" with scenarios {
  longest = "n".repeat(100)
  play_with(["ADMIN_NAME={longest}"], () => {
    expect signed_in("admin").send(Server.account.me()).name == longest
    kill()
    since = checkpoint()
    start(["ADMIN_NAME={longest}n"])
    expect since.exit_codes() == [2]
    expect since.was_logged("ADMIN_NAME: can have up to 100 characters")
  })
}

test "a treasurer can't overrule an admin by canceling an invitation and sending another"
    with scenarios {
  play(() => {
    ((ada, _), admin) = (invited("Ada", :treasurer), signed_in("admin"))
    inviting = Server.people.invite("Chi", "chi@example.com", :member)
    ada.send(inviting)
    chi_id = id_of(ada, "chi")
    admin.send(Server.people.set_disabled(chi_id, true))
    expect ada.send(Server.people.withdraw(chi_id)) fails e
      and e.message.starts_with("Only an admin")
    expect ada.send(inviting) fails e and e.kind is :invalid

    admin.send(Server.people.withdraw(chi_id))
    ada.send(inviting)
  })
}

test "if an admin and a treasurer disable someone at once, it takes an admin to enable them"
    with scenarios {
  play(() => {
    (officers, (_, obi_id)) = ([invited("Ada", :treasurer).0, signed_in("admin")], invited("Obi"))
    simulate(only: [], () => {
      _ = tasks.map_index(2, i => officers[i].send(Server.people.set_disabled(obi_id, true)))
      expect officers[0].send(Server.people.set_disabled(obi_id, false)) fails e
        and e.kind is :forbidden
    })
  })
}

test "a person's badges don't cover their role" with scenarios, test_tabs {
  play(() => {
    admin = signed_in("admin")
    admin.send(Server.people.invite("Chi", "chi@example.com", :committee))
    admin.send(Server.people.set_disabled(id_of(admin, "Chi"), each(false, true)))
    tab = admin.open_tab("/people")
    for width in [1280, 390] {
      tab.resize(width, 800)
      role = tab.bounding_box(css(".role", text: "Committee"))
      badges = tab.bounding_boxes(css(".badge"))
      expect not badges.is_empty() and not badges.any(badge => badge.overlaps(role))
    }
  })
}
