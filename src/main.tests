// Scenes run the real main on a simulated network, disk and clock.
import test_tabs { BrowserTab, css }
import server/scenarios
import ./account { new_auditor, signed_in }  // so that stet eval has them

// Starts the server and runs a scene. Put any settings that the server needs here, as in "LIMIT=5".
pub fn play(scene: fn()) {
  settings: [Str] = [
    "ADMIN_EMAIL=admin@example.com",
    "ADMIN_PASSWORD=a-password",
    "SMTP={scenarios.mail_relay_address("smtp")}",
    "MAIL_FROM=app@example.com",
    "SITE_URL=https://app.example",
  ]

  scenarios.run(main, settings: settings, scene)
}

// What a table shows, with a text such as "Cutting | 4" for each row. Empty cells are left out.
pub fn rows(tab: BrowserTab, table: Str = "main") -> List<Text> {
  cells = tab.texts(css("{table} tbody :is(th, td)"))
  width = tab.count(css("{table} thead th"))
  cells.chunks(max(width, 1)).map(row => row.filter(cell => not cell.is_empty()).join(" | "))
}
