import test_tabs { css }
import server/scenarios
import ./main { play }
import ./workers
import ./testing/factories { february, january, two_cutters }
import ./testing/scenes { lock_with, new_auditor, new_clerk, rows, start_with }

test "one bad row keeps the whole sheet out, and is named" with scenarios {
  play(() => {
    rina = new_clerk()
    start_with(rina, january, two_cutters())
    for (last_row, reason) in [
      ("k7,Mina,Sewing,4,12500", "card K7 is already on the list, or on an earlier row"),
      ("2,Mina,Sewing,4,12500", "card 2 is already on the list"),
      ("K 8,Mina,Sewing,4,12500", "the card needs"),
      ("K8, ,Sewing,4,12500", "the name needs"),
      ("K8,Mina,,4,12500", "the line needs"),
      ("K8,Mina,Sewing,8,12500", "the grade has to be"),
      ("K8,Mina,Sewing,4,", "the pay has to be"),
      ("K8,Mina,Sewing,4,12,500", "a comma may have split a cell"),
      ("K8,Mina,Sewing,4,12500,day", "it has a different number of cells"),
    ] {
      sheet = "Card,Name,Line,Grade,Pay\nK7,Shirin,Sewing,4,12500\n{last_row}\n"
      expect rina.send(Server.wage_sheet.add(january, sheet)) fails e
        and e.message.starts_with("Nobody was added, because of row 3: {reason}")
    }

    expect rina.send(Server.workers.list(january)) == two_cutters()
  })
}

const sheet_with_gaps = """
  Pay|Grade|Line|Name|Card
  12,500|4|Cutting|Akter, Shirin|k1

  ||||
  1,25,000.5|3|cutting|Mina|K2
  """

test "with bars or semicolons, commas are text, and empty rows are only counted" with scenarios {
  sheet = sheet_with_gaps.replace("|", each("|", ";"))
  play(() => {
    rina = new_clerk()
    start_with(rina, january, [])
    expect rina.send(Server.wage_sheet.add(january, sheet.replace("3", "8"))) fails e
      and e.message == "Nobody was added, because of row 5: the grade has to be 1 to 7."
    expect rina.send(Server.workers.list(january)).is_empty()

    expect rina.send(Server.wage_sheet.add(january, sheet)) == 2
    expect rina.send(Server.workers.list(january)) == [
      Worker { card: "K1", name: "Akter, Shirin", line: "Cutting", grade: 4, pay: 12_500 },
      Worker { card: "K2", name: "Mina", line: "Cutting", grade: 3, pay: 125_000.50 },
    ]
  })
}

test "pay that a comma has split is refused, and isn't saved as 12" with scenarios {
  play(() => {
    rina = new_clerk()
    start_with(rina, january, [])
    sheet = "card,name,line,grade,pay,note\nK1,Rina,Cutting,4,12,500\nK2,Mina,Cutting,4,12500,"
    expect rina.send(Server.wage_sheet.add(january, sheet)) fails e
      and e.message.starts_with("Nobody was added, because of row 2: ")
      and e.message.contains("12500")
      and e.message.contains("12.00")
    expect rina.send(Server.workers.list(january)).is_empty()
  })
}

const open_heading = """
  card,name,line,grade,pay,"Remarks
  K1,Rina,Cutting,4,12500,
  K2,Mina,Cutting,4,12600,late
  K3,Lipi,Cutting,4,12700,"
  K4,Sumi,Cutting,4,12800,
  K5,Jesmin,Cutting,4,12900,
  """

const dittoed_line = """
  card,name,line,grade,pay,note
  A1,Rina,Cutting,4,12500,late
  A2,Mina,",4,12600
  A3,Lipi,",4,19700,new
  """

const dittoed_note = """
  card,name,line,grade,pay,note,bank
  K1,Rina,Cutting,4,12500,late,DBBL
  K2,Mina,Cutting,4,12600,"
  K3,Lipi,Cutting,4,12700,",DBBL
  """

const open_quote = "a quotation mark isn't closed on that line. Remove the ditto mark or line break"

// sheet/rows.tests tries stray quotes everywhere. Most of these once lost a worker, or gave one the
// next one's pay.
test "ditto marks and quotes that run past their line keep the sheet out, and the row is named"
    with scenarios {
  (sheet, row, reason): (Text, Int, Str) = each(
    (dittoed_line, 3, open_quote),
    (dittoed_note, 3, open_quote),
    (open_heading, 1, open_quote),
    (open_heading.replace(",", "\t").replace("Remarks", ""), 1, open_quote),
    ("card,name,line,grade,pay,note\nK1,Rina,Cutting,4,12500,\"late\ntwice\"", 2, open_quote),
    ("Card\tName\tLine\tGrade\tPay\nK1\tMina\t\"\t4\t12500\nK2\tLipi\t\"\t3\t14000", 2, open_quote),
    ("Card,Name,Line,Grade,Pay\nK1,\",A,4,12500\n\",\",\",4,14000", 2, open_quote),
    (
      "Card\tName\tLine\tGrade\tPay\tShift\n\"\t\"\t\"\t\"\t\"\t\"\nK2\tLipi\tA\t4\t14000\tday",
      2,
      "it has a different number of cells than the headings",
    ),
  )
  play(() => {
    rina = new_clerk()
    start_with(rina, january, [])
    expect rina.send(Server.wage_sheet.add(january, sheet)) fails e
      and e.message == "Nobody was added, because of row {row}: {reason}."
    expect rina.send(Server.workers.list(january)).is_empty()
  })
}

test "a sheet needs its headings, a worker, an open list and a clerk" with scenarios {
  play(() => {
    rina = new_clerk()
    lock_with(rina, january, two_cutters())
    start_with(rina, february, [])
    for sheet in ["", "K7,Shirin,Sewing,4,12500", "card,name,line,grade,pay\n"] {
      expect rina.send(Server.wage_sheet.add(february, sheet)) fails e and e.kind is :invalid
    }

    good = "card,name,line,grade,pay\nK7,Shirin,Sewing,4,12500"
    expect rina.send(Server.wage_sheet.add(january, good)) fails e and e.message.contains("locked")
    expect new_auditor("ann").send(Server.wage_sheet.add(february, good)) fails e
      and e.kind is :forbidden
  })
}

// ## Through the page

test "a clerk pastes some cells, and then drops a file" with scenarios, test_tabs {
  play(() => {
    rina = new_clerk()
    start_with(rina, january, [])
    tab = rina.open_tab("/months/2026-01")
    tab.click("Import")
    tab.type(
      "Wage sheet",
      "Name\tShift\tCard\tPay\tLine\tGrade\nশিরিন\tDay\tk1\t14,200\tSewing A\t3\n\t\t\t\t\t",
    )
    tab.click("Add these workers")
    expect tab.is_visible("Added 1 worker.")

    tab.click("Import")
    tab.add_file(
      "pay.csv",
      "text/csv",
      "card,name,line,grade,pay\r\nK2,Mina,sewing a,4,\"12,500\"\r\n",
    )
    tab.drop_files(css(".drop-zone"), ["pay.csv"])
    tab.click("Add these workers")
    expect rows(tab)
      == ["শিরিন | K1 | Sewing A | 3 | 14,200.00", "Mina | K2 | Sewing A | 4 | 12,500.00"]
  })
}

test "a pasted sheet is still there after its dialog is closed by mistake"
    with scenarios, test_tabs {
  play(() => {
    rina = new_clerk()
    start_with(rina, january, [])
    (tab, sheet) = (rina.open_tab("/months/2026-01"), "card,name,line,grade,pay\nK1,Mina,A,4,12500")
    tab.click("Import")
    tab.type("Wage sheet", sheet)
    tab.press("escape")
    tab.click("Import")
    expect tab.value("Wage sheet") == sheet
  })
}

test "a sheet that's too large stays in its box, and the clerk is told what to do"
    with scenarios, test_tabs {
  set_time_limit(2m)
  play(() => {
    rina = new_clerk()
    start_with(rina, january, [])
    lines = List.filled_by(5_000, i => "K{i},Mina,Cutting,4,12500,{"x".repeat(432)}")
    (tab, sheet) =
      (rina.open_tab("/months/2026-01"), "card,name,line,grade,pay,note\n{lines.join("\n")}")
    tab.click("Import")
    tab.paste("Wage sheet", sheet)
    tab.click("Add these workers")
    expect tab.is_visible(
      "Nobody was added, because the sheet is too large. Import it in parts, each under the same headings, or drop the columns that aren't used."
    )
    expect tab.value("Wage sheet") == sheet and rina.send(Server.workers.list(january)).is_empty()
  })
}
