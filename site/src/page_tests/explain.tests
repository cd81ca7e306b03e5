// The lesson behind Explain.
import test_tabs { css, open_tab }

with test_tabs

test "the explanation opens, lists the keys and closes" {
  tab = open_tab("/")
  tab.click("Explain")
  tab.click("Keys")
  expect tab.is_visible("How the garden grows") and tab.has_text(css("dl.shortcuts"), "Pinch")
  expect [
    "Dissolved here", "the most lengths", "joins another tube", "hemmed in", "too narrow",
  ].all(words => tab.has_text(css(".lesson li"), words))
  tab.click("Close")
  expect not tab.is_visible("How the garden grows")

  tab.press("p")
  expect tab.texts(css("[aria-pressed=true]")) == ["Pinch"]
  expect tab.has_text(css(".hint"), "seal off its tip")
}
