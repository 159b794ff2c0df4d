import test_tabs { css, open_tab }

with test_tabs

const quiz = "Capitals\n1. Egypt? a) Giza b) Cairo\n2. Sudan? a) Khartoum b) Juba\n3. Libya? a) Sirte b) Tripoli\nKey: 1-b 2-a"

test "a pasted worksheet is counted, and is there after a reload" {
  tab = open_tab("/")
  expect tab.texts(css("figure .right .written")) == ["نهر"]
  expect tab.is_disabled("Find the questions")
  tab.paste("Worksheet text", quiz)
  tab.click("Find the questions")
  tab.visit("/")
  expect tab.texts(css(".list .badge")) == ["2 ready", "1 held back"]
  expect tab.value("Worksheet text") == ""
}

test "a worksheet that's added twice is kept once" {
  tab = open_tab("/")
  for _ in 0..2 {
    tab.click("Grammar quiz")
    tab.visit("/")
  }

  expect tab.count(css(".list li")) == 1
}

test "several files are added at once, and one that isn't text is refused" {
  tab = open_tab("/")
  tab.add_file("quiz.txt", "text/plain", quiz.bytes)
  tab.add_file("quiz.docx", "application/zip", [0x50, 0x4b, 0xff, 0])
  tab.drop_files(css(".paste"), ["quiz.txt", "quiz.docx"])
  expect tab.texts(css(".list bdi")) == ["Capitals"]
  expect tab.has_text(css(".toast"), "no plain UTF-8 text")
}

test "a deleted worksheet can be brought back" {
  tab = open_tab("/")
  tab.click("Grammar quiz")
  tab.visit("/")
  tab.click("Delete Unit 4 grammar quiz (Mr Hany)")
  expect tab.count(css(".list li")) == 0
  tab.click("Bring it back")
  expect tab.texts(css(".list .badge")) == ["4 ready", "2 held back"]
}
