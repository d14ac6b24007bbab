import test_tabs
import server/scenarios
import ./main { play }
import ./testing/scenes { new_clerk, rows, signed_in }

test "only an admin can load the sample, and only into an empty desk" with scenarios, test_tabs {
  play(() => {
    (admin, rina) = (signed_in("admin"), new_clerk())
    expect not rina.open_tab("/").is_visible("Load a sample factory")
    expect rina.send(Server.sample.load()) fails e and e.kind is :forbidden

    tab = admin.open_tab("/")
    tab.click("Load a sample factory")
    expect rows(tab)[0].starts_with("February 2027 | Being entered | 144 |")
    expect rows(tab)[1].starts_with("January 2027 | Being entered | 143 |")
    expect admin.send(Server.sample.load()) fails e and e.kind is :invalid
  })
}
