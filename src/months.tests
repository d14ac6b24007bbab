import test_tabs { css }
import server/scenarios { TestClient, anonymous }
import ./account { joined }
import ./main { play }
import ./people { invited }

// A scene starts on 1 March 2027.
pub const january = YearMonth { year: 2027, month: 1 }
pub const february = YearMonth { year: 2027, month: 2 }

pub fn new_clerk(name: Str = "rina") -> TestClient { invited(name, :clerk).0 }

test "a month begins at midnight in Dhaka" {
  expect time.parse("2027-01-31T17:59:59Z").map(now => factory_month(now)) == january
  expect time.parse("2027-01-31T18:00:00Z").map(now => factory_month(now)) == february
}

test "only staff can start a month or list the months" with scenarios {
  play(() => {
    auditor = joined("ann")
    expect auditor.send(Server.months.start(january)) fails e and e.kind is :forbidden
    expect auditor.send(Server.months.list()) fails e and e.kind is :forbidden
    expect anonymous().send(Server.months.list()) fails e and e.kind is :signed_out
  })
}

test "a clerk starts each month once, and not before it begins" with scenarios, test_tabs {
  play(() => {
    tab = new_clerk().open_tab("/months")
    for month in ["2027-01", "2027-03", "2027-01"] {
      tab.type("Month", month)
      tab.click("Start the list")
    }

    expect tab.is_visible("That month already has a list.")
    tab.type("Month", "2027-04")
    tab.click("Start the list")
    expect tab.is_visible("That month hasn't begun yet.")
    expect tab.texts(css("main li")) == ["March 2027", "January 2027"]
  })
}
