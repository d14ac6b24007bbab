import test_tabs { css }
import server/scenarios
import ./main { play }
import ./testing/scenes { new_auditor, new_clerk, rows, signed_in, toggle_and_ask }

test "only an admin can load the sample, and only into an empty desk" with scenarios, test_tabs {
  play(() => {
    (admin, rina) = (signed_in("admin"), new_clerk())
    expect not rina.open_tab("/").is_visible("Load a sample factory")
    expect rina.send(Server.sample.load()) fails e and e.kind is :forbidden

    tab = admin.open_tab("/")
    tab.click("Load a sample factory")
    expect rows(tab)[0].starts_with("February 2027 | Being entered | 144 |")
    expect rows(tab)[1].starts_with("January 2027 | Being entered | 143 |")
    expect admin.send(Server.sample.load()) fails e and e.kind is :invalid
  })
}

test "README.md's example goes as it says" with scenarios, test_tabs {
  play(() => {
    office = signed_in("admin").open_tab("/")
    office.click("Load a sample factory")
    office.click(css("a", text: "February 2027"))
    for button in ["Lock list", "Lock for good"] { office.click(button) }

    tab = new_auditor("ann").open_tab("/")
    toggle_and_ask(tab, ["Cutting"])
    expect tab.is_visible("Tk 235,180.00") and tab.has_text(css(".answer"), "for 15 workers")
    toggle_and_ask(tab, ["Grade 1"])
    expect tab.is_visible("14 workers ticked") and tab.is_visible("Question 2 was refused")
    expect tab.texts(css(".recipe b")) == ["Question 1", "Question 2", "one worker's pay"]
  })
}
