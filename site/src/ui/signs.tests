// A browser mirrors a sign such as "<" in right-to-left text, so its direction is its meaning.
import test_tabs { BrowserTab, css }
import ./helpers { open_pasted, step }

with test_tabs

// How many of the elements that match have just this text, left to right and right to left.
fn drawn(tab: BrowserTab, selector: Str, text: Str) -> (Size, Size) {
  (
    tab.count(css("{selector}:dir(ltr)", text: text)),
    tab.count(css("{selector}:dir(rtl)", text: text)),
  )
}

test "less-than points at the smaller number in the preview, on every paper and on every key" {
  tab = open_pasted("""
    اختر الإجابة الصحيحة:
    ١- ٣ ...... ٥
    أ) < ب) > ج) =
    ٢- قارن: 3 ...... 5
    أ) < ب) > ج) =
    3. 3 ...... 5
    a) < b) > c) =

    الإجابات: ١- أ ٢- أ ٣- أ
    """)
  expect drawn(tab, ".word", "<") == (1, 2)
  tab.click("Bank")
  tab.click("Download JSON")
  expect tab.texts(css("td:nth-child(2) .written")) == ["<", "<", "<"]
  expect tab.downloads()[0].text().count(`"answer_index": 0`) == 3
  expect tab.downloads()[0].text().words().list().join("").count(`"options":["<",">","="]`) == 3
  tab.click("Papers")
  for name in ["Paper A", "Paper B", "Paper C"] {
    tab.click(step(name))
    expect drawn(tab, ".item[dir=rtl] .written", "<") == (0, 2)
    expect drawn(tab, ".item[dir=ltr] .written", "<") == (1, 0)
    expect drawn(tab, ".key .written", "<") == (1, 2)
    for number in 1..=3 {
      is_arabic = tab.texts(css(".item .numeral"))[number - 1] != "{number}"
      expect drawn(tab, ".key li:nth-child({number}) .written", "<")
        == if is_arabic { (0, 1) } else { (1, 0) }
    }
  }

  tab.click("Key as text")
  expect tab.downloads()[1].text().count(") <\n") == 3
}
