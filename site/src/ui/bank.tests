import json
import test_tabs { css, open_tab }
import ../reading/fixtures { science }
import ./helpers { download, open_pasted, open_sample }

with test_tabs

test "the bank gathers the ready questions of every worksheet" {
  tab = open_sample(name: "Grammar quiz")
  tab.click("Worksheets")
  tab.click("علوم ورياضيات")
  tab.click("Bank")
  expect tab.is_visible("9 questions are ready. A download has them all.")
  expect tab.texts(css("td:nth-child(2) .written"))
    == ["will stay", "since", "modern", "was built", "الماء", "Newton", "-5", "جميع ما سبق", "١٢"]
  expect tab.texts(css("td .badge")) == ["Fixed order"]
}

test "neither download has a question that's held back" {
  tab = open_sample()
  tab.click("Bank")
  tab.click("Download CSV")
  tab.click("Download JSON")
  expect tab.downloads().map(file => file.name) == ["question-bank.csv", "question-bank.json"]
  for file in tab.downloads() {
    text = file.text()
    expect text.contains("When do they leave?") and text.count("Every Friday") == 2
    expect not ["Salma", "Who does Omar help", "bakery"].any(held => text.contains(held))
  }
}

test "a held question links to the step that mends it" {
  tab = open_sample()
  tab.click("Bank")
  tab.click("3 questions are held back")
  expect tab.texts(css(".held-back a"))
    == ["Options may be misread", "Conflicting answers", "No answer"]
  tab.click("No answer")
  expect tab.is_visible("7 of 10 questions ready")
  expect tab.has_text(css(".pointed-out"), "Who does Omar help?")
}

test "an empty bank says how to fill it" {
  tab = open_tab("/?screen=bank")
  expect tab.is_visible("Paste a worksheet, and its questions will gather here.")
  expect tab.is_disabled("Download JSON")
}

data Exported { number: Text, question: Text }

Exported is json.Json

test "both downloads number an unnumbered question by its place, from #1" {
  tab = open_pasted("""
    5 - 3 = ......
    a) 2 ✓ b) 3 c) 8
    6 - 2 = ......
    a) 3 b) 4 ✓ c) 8
    8 / 2 = ......
    a) 4 ✓ b) 2 c) 6
    ٩ - ٤ = ......
    أ) ٥ ✓ ب) ٣ ج) ٨
    """)
  tab.click("Bank")
  tab.click("Download CSV")
  tab.click("Download JSON")
  [csv_file, json_file] = tab.downloads() else panic("two were downloaded")
  expected: List<Text> = [
    "#1 5 - 3 = ......", "#2 6 - 2 = ......", "#3 8 / 2 = ......", "#4 ٩ - ٤ = ......",
  ]
  rows = csv_file.text()
    .lines()[1..]
    .map(line => line.split(',').list().map(cell => cell.replace(`"`, "")))
  expect rows.map(cells => "{cells[1]} {cells[4]}") == expected
  records = json.decode<List<Exported>>(json_file.text())
  expect records.map(record => "{record.number} {record.question}") == expected
}

test "the CSV is safe to open in a spreadsheet, whatever is in its cells" {
  tab = open_pasted("""
    Signs
    1. 6 ...... 2 = 8 a) + b) = c) 3/4
    2. He said "no", then
    left. Who left? a) he b) she
    Answers: 1-a 2-a
    """)
  tab.click("Bank")
  (_, file) = download(tab, "Download CSV")
  expect file.starts_with("\u{feff}Worksheet,")
  expect file.split_text("\r\n")[1..] == [
    `"Signs","1","","","6 ...... 2 = 8","a","'+","no","'+","'=","'3/4"`,
    `"Signs","2","","","He said ""no"", then`
      + "\n"
      + `left. Who left?","a","he","no","he","she",""`,
    "",
  ]
}

test "each row of the CSV has its worksheet's title, or says that it has none" {
  (title, name) = each(("Week 3", "Week 3"), (" ", "Untitled worksheet"))
  tab = open_pasted(science)
  tab.type("Worksheet title", title)
  tab.click("Bank")
  rows = download(tab, "Download CSV").1.lines()[1..].map(row => row.cut(',').0.replace(`"`, ""))
  expect rows == List.filled(3, Text(name))
}
