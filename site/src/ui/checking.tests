// The page's checks by ear.
import test_tabs { BrowserTab, css, role }
import ../drum/shapes { figure_of_eight }
import ./hands { hold, match_the_egg, open_by_ear, open_page, round_gift }
import ./saves { ear_checks_save }

with test_tabs

const button = "Check my drum"

fn answer(tab: BrowserTab) -> Text {
  tab.texts(css(".tones .answer")).filter(word => not word.is_empty()).join(", ")
}

fn count(tab: BrowserTab) -> Text { tab.texts(css(".count")).join("") }
fn is_glazed(tab: BrowserTab) -> Bool { tab.count(css(".board .glazed")) == 1 }
fn five(word: Text) -> Text { List.filled(5, word).join(", ") }

fn check_at(tab: BrowserTab, size: Str) -> Text {
  tab.type("Size", size)
  tab.click(button)
  answer(tab)
}

test "an answer shows just for the drum last checked, and nothing lowers the count" {
  tab = open_by_ear()
  expect count(tab) == "0 checks" and answer(tab) == ""
  tab.click(button)
  expect answer(tab) == "High, High, High" and count(tab) == "1 check" and tab.is_disabled(button)
  tab.type("Size", "680")
  expect answer(tab) == "" and tab.is_enabled(button)
  tab.click("Undo")
  expect answer(tab) == "High, High, High" and count(tab) == "1 check" and tab.is_disabled(button)

  tab.click("Redo")
  tab.click(button)
  for _ in 0..2 {
    expect answer(tab) == "In tune, High, Low" and count(tab) == "2 checks"
    expect tab.is_checked("By ear") and tab.value("Size") == "680" and tab.is_disabled(button)
    tab.reload()
  }

  tab.click("Reset")
  expect answer(tab) == "" and count(tab) == "2 checks" and tab.is_enabled(button)
}

test "the first check that's all in tune wins, and its count is final" {
  tab = open_by_ear(round_gift(500))
  tab.click(button)
  expect answer(tab) == five("Low")
  expect check_at(tab, "400") == five("High") and check_at(tab, "510") == five("Low")
  tab.type("Size", "505")
  expect tab.count(css(".glazed, dialog, .ear")) == 0
  expect not ["match", "agree"].any(word => tab.screen().lower_ascii().contains(word))

  tab.click(button)
  expect tab.is_visible("Matched by ear in 4 checks") and is_glazed(tab)
  expect tab.texts(css("figure:last-child small")) == ["264 · 419 · 419 · 559 · 560 Hz"]
  tab.click("Keep shaping")
  expect answer(tab) == five("In tune") and not tab.screen().contains("Hz")
  expect tab.texts(css(".mystery h2")) == ["The gift was a friend's drum"]
  expect check_at(tab, "400") == five("High") and not is_glazed(tab) and count(tab) == "4 checks"

  // Even now, it takes a check to bring the glaze.
  tab.type("Size", "500")
  expect not is_glazed(tab)
  tab.click(button)
  expect is_glazed(tab) and count(tab) == "4 checks" and tab.count(role(:dialog)) == 0

  tab.click("By ear")
  expect tab.texts(css(".mystery h2")) == ["The gift was a friend's drum"]
  expect tab.is_visible("The gift, matched by ear") and tab.count(css(".shelf .ear")) == 1
  expect tab.value("Size") == "600" and not is_glazed(tab)
}

test "an ordinary match puts no ear on the shelf, and a win by ear does in both ways" {
  tab = open_page()
  match_the_egg(tab)
  expect tab.is_visible("It was the Egg") and not tab.screen().contains("Matched by ear")
  tab.click("Keep shaping")
  tab.click("By ear")
  match_the_egg(tab)
  expect tab.count(css(".ear")) == 0 and count(tab) == "0 checks"

  tab.click(button)
  expect tab.is_visible("Matched by ear in 1 check")
  tab.click("Next mystery")
  expect count(tab) == "0 checks"
  for _ in 0..2 {
    tab.reload()
    expect tab.is_visible("Mystery I, matched by ear") and tab.count(css(".ear, .portrait")) == 2
    tab.click("By ear")
  }
}

test "checks from two tabs add up, for just their own puzzle" {
  first = open_by_ear()
  second = open_page()
  first.click(button)
  expect check_at(second, "680") == "In tune, High, Low" and answer(first) == answer(second)
  expect count(first) == "2 checks" and count(second) == "2 checks"
  first.click("By ear")
  expect second.is_checked("By ear") and first.value("Size") == "600"
  second.click("Mystery II")
  expect count(second) == "0 checks" and answer(second) == ""
}

test "a tab that has missed another's checks adds to them, and can't undo its win" {
  (is_won, expected) = each((false, "8 checks"), (true, "7 checks"))
  tab = open_by_ear()
  tab.store(:local, "progress-by-ear", ear_checks_save("egg", 7, is_won), is_heard: false)
  tab.click(button)
  expect count(tab) == expected and answer(tab) == "High, High, High"
}

test "there's no check during a gesture, and one after a refusal judges the last good drum" {
  tab = open_by_ear()
  tab.click("Draw")
  hold(tab, figure_of_eight)
  expect tab.is_disabled(button)
  tab.pointer_up()
  expect tab.has_text(css(".caption"), "Refused")
  tab.click(button)
  expect answer(tab) == "High, High, High"

  tab.click("Palm")
  hold(tab, [(800, 500), (900, 500)])
  expect tab.is_disabled(button) and answer(tab) == ""
  tab.press("escape")
  expect answer(tab) == "High, High, High" and count(tab) == "1 check"
}

test "a check from the keyboard is read out, and keeps its place for the keys" {
  tab = open_by_ear()
  tab.type("Size", "680")
  tab.press("tab")
  tab.press("enter")
  expect tab.texts(css("#checking [role=status]"))
    == ["1 check Tone 1: In tune. Tone 2: High. Tone 3: Low."]
  expect tab.is_focused(css("#checking"))
  tab.press("shift+tab")
  expect tab.is_focused("Size")
}

test "a mystery can be won by ear if nothing can be saved" {
  tab = open_by_ear(round_gift(500))
  tab.set_storage_full(true)
  expect check_at(tab, "400") == five("High") and check_at(tab, "500") == five("In tune")
  expect tab.is_visible("Matched by ear in 2 checks")
}

test "a gift that the round drum matches is only won by a check, which another tab sees quietly" {
  first = open_by_ear()
  first.visit(round_gift(600))
  second = open_page(round_gift(600))
  expect first.count(css(".glazed, dialog")) == 0 and second.count(css(".glazed, dialog")) == 0
  first.click(button)
  expect first.is_visible("Matched by ear in 1 check")
  expect is_glazed(second) and second.count(role(:dialog)) == 0 and second.is_disabled(button)
}
