// Nobody changes an expense on the strength of a version that has since been replaced.
import test_tabs { css, wait }
import server/scenarios
import ./account { signed_in }
import ./books
import ./helpers { accept, attach, seen_by, Story, take_back, tell_story }
import ./history
import ./main { play }
import ./receipts { pdf }
import ./review

// The ways that an expense's page can change the roof, while it's waiting.
type Press = correct | attach | withdraw | accept | send_back

// The request is on its way when this returns, and takes five seconds to arrive.
fn press_slowly(story: Story, press: Press) {
  person = if press is :accept | :send_back { story.ada } else { story.obi }
  tab = person.open_tab("/expenses/{story.roof}")
  tab.set_network(:late_request(5s))
  match press {
    :correct => {
      tab.click("Correct Roof")
      tab.type("Paid to", "Musa")
      tab.click("Hand it in again")
    }
    :attach => {
      tab.add_file("roof.pdf", "application/pdf", pdf("200 sheets").bytes)
      tab.drop_files(css("#receipt .drop-zone"), ["roof.pdf"])
    }
    :withdraw => {
      tab.click("Withdraw Roof")
      tab.click("Withdraw it")
    }
    :accept => tab.click("Accept Roof")
    :send_back => {
      tab.click("Return Roof")
      tab.type("Reason", "Too dear")
      tab.click("Return it")
    }
  }
}

type Meanwhile = returned | taken_back | given_a_receipt

fn overtake(story: Story, meanwhile: Meanwhile) {
  (admin, roof) = (signed_in("admin"), story.roof)
  match meanwhile {
    :returned => admin.send(Server.review.send_back(seen_by(admin, roof), "We paid for this."))
    :taken_back => {
      accept(admin, roof)
      take_back(admin, roof, reason: "We paid for this.")
    }
    :given_a_receipt => attach(story.obi, roof, pdf("100 sheets"))
  }
}

test "a change that another has overtaken saves nothing" with scenarios, test_tabs {
  set_time_limit(5m)
  play(() => {
    story = tell_story()
    press = each(Press.correct, :attach, :withdraw, :accept, :send_back)
    press_slowly(story, press)
    overtake(story, each(Meanwhile.returned, :taken_back, :given_a_receipt))
    as_it_was_left = story.ada.send(Server.books.expense(story.roof))
    wait(10s)
    expect story.ada.send(Server.books.expense(story.roof)) == as_it_was_left
  })
}

test "a slow change that nothing overtakes is saved" with scenarios, test_tabs {
  set_time_limit(2m)
  play(() => {
    story = tell_story()
    press_slowly(story, each(Press.correct, :attach, :withdraw, :accept, :send_back))
    expect story.ada.send(Server.history.of_one(story.roof)).size == 1
    wait(10s)
    expect story.ada.send(Server.history.of_one(story.roof)).size == 2
  })
}
