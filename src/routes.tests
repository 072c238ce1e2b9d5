// Walks the page's screens as each role.
import test_tabs { css }
import server/scenarios
import ./account { signed_in }
import ./helpers { ngozi_the_member, tell_story }
import ./main { play }

// A link whose address can't be built is still drawn, and only fails when it's pressed.
test "every link on every screen has an address" with scenarios, test_tabs {
  set_time_limit(2m)
  play(() => {
    story = tell_story()
    tab = each(ngozi_the_member(), story.obi, story.ada, signed_in("admin")).open_tab("/")
    screens: [Text] = [
      "/", "/account", "/forgot-password", "/reset", "/history", "/people", "/nowhere",
      "/remittances", "/remittances/new", "/remittances/{story.january}",
      "/remittances/{story.january}/correct", "/expenses", "/expenses/{story.masons}",
      "/expenses/{story.roof}", "/review", "/review/new", "/review/{story.fuel}",
    ]

    for screen in screens {
      tab.visit(screen)
      expect (screen, tab.texts(css("a:not([href])"))) == (screen, [])
    }
  })
}

test "each item in the menu opens its screen" with scenarios, test_tabs {
  play(() => {
    story = tell_story()
    tab = each(ngozi_the_member(), story.obi, story.ada).open_tab("/account")
    items = tab.texts(css("header nav a"))
    expect items.size >= 4
    for item in items {
      tab.click(css("header nav a", text: item))
      expect tab.texts(css("header nav [aria-current=page]")) == [item]
      expect tab.count(css(".refusal")) == 0
    }
  })
}
