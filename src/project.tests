import test_tabs { css }
import server/scenarios
import ./helpers { ada_the_treasurer, obi_of_the_committee }
import ./main { play }

test "the treasurer names the project, and nobody below her can" with scenarios, test_tabs {
  play(() => {
    (desk, obi) = (ada_the_treasurer().open_tab("/"), obi_of_the_committee())
    desk.click("Rename")
    desk.type("The project", "Umuaka Town Hall")
    desk.type("The union", "Umuaka Union, Houston")
    desk.click("Save")

    tab = obi.open_tab("/")
    expect tab.texts(css("h1")) == ["Umuaka Town Hall"] and tab.is_visible("Umuaka Union, Houston")
    expect not tab.is_visible("Rename")
    named = obi.send(Server.project.get())
    expect obi.send(Server.project.rename(Edit.of(named, Project {
      ..named,
      name: "Obi Hall",
    }))) fails e and e.message == "Only the treasurer can rename the project."
  })
}
