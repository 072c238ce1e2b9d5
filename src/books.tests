// These read back what members are shown of the story in helpers.tests.
import test_tabs { css }
import server/scenarios
import ./helpers { ngozi_the_member, tell_story }
import ./main { play }

test "each remittance shows how much of it is unexplained" with scenarios, test_tabs {
  play(() => {
    story = tell_story()
    tab = (if each(true, false) { ngozi_the_member() } else { story.ada }).open_tab("/")
    expect tab.texts(css("tbody td")) == [
      "No. 1 · Jan 4, 2027", "$1,000.00", "₦1,500,000", "₦1,500.00", "", "All explained",
      "No. 2 · Feb 1, 2027", "$2,000.00", "₦3,200,000", "₦1,600.00", "", "$1,600.00 ₦2,560,000",
      "No. 3 · Feb 20, 2027", "$500.00", "₦700,000", "₦1,400.00", "", "$500.00 ₦700,000",
    ]
    expect tab.attribute(css("tr:nth-child(2) .bar"), "aria-label") == "20% explained"
    expect tab.attribute(css("tr:nth-child(2) .bar div"), "style") == "width: 20%;"
  })
}

test "a fully spent remittance lists costs that add up to its dollars" with scenarios, test_tabs {
  play(() => {
    _ = tell_story()
    tab = ngozi_the_member().open_tab("/")
    tab.click("No. 1 · Jan 4, 2027")
    expect tab.texts(css("tbody td")) == [
      "Cement", "Jan 10, 2027", "₦1,000,000", "$666.67",
      "Masons", "Feb 5, 2027", "₦500,000 of ₦900,000", "$333.33",
    ]
    expect tab.has_text(css(".alert"), "exactly the $1,000.00 that was sent")

    tab.back()
    tab.click("No. 2 · Feb 1, 2027")
    expect tab.is_visible("Sent on Feb 1, 2027, at ₦1,600.00 to the dollar")
    expect tab.texts(css(".stats dd"))
      == ["$2,000.00", "₦3,200,000", "$400.00", "₦640,000", "$1,600.00", "₦2,560,000"]
    expect tab.count(css(".alert")) == 0
  })
}
