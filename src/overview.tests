// These read back the first screen, for the story in helpers.tests.
import test_tabs { BrowserTab, css }
import server/scenarios { kill, start }
import ./helpers { accept, ada_the_treasurer, hand_in, ngozi_the_member, purchase, tell_story }
import ./main { play }

test "the overview totals only accepted spending, before and after a restart"
    with scenarios, test_tabs {
  play(() => {
    (story, ngozi) = (tell_story(), ngozi_the_member())
    if each(false, true) {
      kill()
      start([])
    }

    tab = each(ngozi, story.ada).open_tab("/")
    expect tab.texts(css(".stats dd"))
      == ["$3,500.00", "₦5,400,000", "$1,400.00", "₦2,140,000", "$2,100.00", "₦3,260,000"]
    expect tab.texts(css("#unexplained a"))
      == ["No. 2 · Feb 1, 2027", "No. 3 · Feb 20, 2027", "1 remittance is explained to the cent."]
    expect tab.texts(css("#unexplained .figure"))
      == ["$1,600.00 of $2,000.00", "$500.00 of $500.00"]
    expect tab.texts(css("#categories li > div")) == ["Materials", "Labor", "Transport"]
    expect tab.texts(css("#categories .figure"))
      == ["$666.67 ₦1,000,000", "$583.33 ₦900,000", "$150.00 ₦240,000"]
  })
}

fn attributes(tab: BrowserTab, lane: Str, name: Str) -> List<Text> {
  List.filled_by(tab.count(css(".{lane} > *")), i => {
    tab.attribute(css(".{lane} > :nth-child({i + 1})"), name) else ""
  })
}

test "the drawing has both lanes on one scale" with scenarios, test_tabs {
  play(() => {
    _ = tell_story()
    tab = ngozi_the_member().open_tab("/")
    expect attributes(tab, "sent", "style") == [
      "left: 0%; width: 27.7778%;",
      "left: 27.7778%; width: 59.2593%;",
      "left: 87.037%; width: 12.963%;",
    ]
    expect attributes(tab, "spent", "style") == [
      "left: 0%; width: 18.5185%;",
      "left: 18.5185%; width: 16.6667%;",
      "left: 35.1852%; width: 4.4444%;",
      "width: 60.3704%;",
    ]
    expect attributes(tab, "sent", "data-tip")[1]
      == "No. 2, Feb 1, 2027: $2,000.00 became ₦3,200,000"
    expect attributes(tab, "spent", "data-tip")[1] == "Masons: ₦900,000 cost $583.33"
  })
}

test "each person is reminded only of what's waiting on them" with scenarios, test_tabs {
  play(() => {
    story = tell_story()
    _ = hand_in(story.ada, purchase("2027-02-11", 50_000, "Permit"))
    expect story.ada.open_tab("/").texts(css(".alert"))
      == ["1 expense is waiting for your decision."]
    expect story.obi.open_tab("/").texts(css(".alert")) == ["1 expense has been returned to you."]
    expect ngozi_the_member().open_tab("/").count(css(".alert")) == 0
  })
}

test "new books say how to begin" with scenarios, test_tabs {
  play(() => {
    tab = ada_the_treasurer().open_tab("/")
    expect tab.is_visible("No money has been sent yet. The books open with the first remittance.")
    tab.click("Record a remittance")
    expect tab.address() == "/remittances/new"
  })
}

test "a member copies a summary to share" with scenarios, test_tabs {
  play(() => {
    _ = tell_story()
    tab = ngozi_the_member().open_tab("/")
    tab.click("Copy a summary")
    expect tab.copied() == """
      Our building project, as of Mar 1, 2027
      Sent home: $3,500.00 (₦5,400,000)
      Explained: $1,400.00 (₦2,140,000)
      Unexplained: $2,100.00 (₦3,260,000)
      - No. 2, sent Feb 1, 2027: $1,600.00 (₦2,560,000)
      - No. 3, sent Feb 20, 2027: $500.00 (₦700,000)
      """
  })
}

test "the dearest category comes first" with scenarios, test_tabs {
  play(() => {
    story = tell_story()
    accept(
      story.ada,
      hand_in(story.obi, purchase("2027-02-11", 160_000, "Plasterers", "Eze", :labor)),
    )
    tab = story.obi.open_tab("/")
    expect tab.texts(css("#categories li > div")) == ["Labor", "Materials", "Transport"]
    expect tab.texts(css("#categories strong")) == ["$683.33", "$666.67", "$150.00"]
  })
}

test "the menu leads back to the overview" with scenarios, test_tabs {
  play(() => {
    tab = ngozi_the_member().open_tab("/expenses")
    tab.click("Overview")
    expect tab.address() == "/" and tab.texts(css("h1")) == ["Our building project"]
  })
}
