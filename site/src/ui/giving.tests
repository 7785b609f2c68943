import test_tabs { BrowserTab, css }
import ../drum/outline { Outline }
import ../drum/shapes { flower, hotel, rectangle }
import ./hands { drag, extent, open_page, round_extent, round_gift }
import ./saves { ordinary_save }

with test_tabs

test "a friend who opens the link gets the drum's tones, and sees it once they've matched them" {
  giver = open_page()
  giver.click("Mystery V")
  drag(giver, [(800, 500), (600, 500)])
  tones = giver.texts(css(".yours"))
  giver.click("Challenge a friend")
  giver.click("Copy the link")
  expect giver.copied() == giver.value("Link") and giver.is_visible("Copied.")
  (_, some(query)) = giver.value("Link").cut('?') else panic("the link has a query")

  friend = open_page("/?{query}", browser: "friend")
  expect friend.texts(css(".wanted")) == tones
  expect extent(friend) == round_extent and friend.count(css(".portrait")) == 0

  // The friend looks at the shelf, comes back, and makes the same dent on another side.
  friend.click("Mystery I")
  friend.click("The gift")
  drag(friend, [(500, 200), (500, 400)])
  expect friend.is_visible("It was a friend's drum")
  expect extent(friend, within: "figure:last-child") == extent(giver)
}

test "the round drum isn't offered as a challenge" {
  tab = open_page()
  tab.click("Challenge a friend")
  expect tab.has_text(css("dialog"), "Reshape it first") and tab.count(css("dialog input")) == 0
}

test "a gift opens though its outline has a scrap" {
  tab = open_page("/?drum=AAwBkASwB9AEsAfQB-QJiAfkCYgHqArIB6gKyAgoCYgIKAmICCAH0AggB9AK8AGQCvA")
  expect tab.texts(css(".mystery h2")) == ["The gift"]

  // These come from the grid's formula for a square of 16 cells.
  expect tab.texts(css(".wanted")) == ["305 Hz", "480 Hz", "480 Hz", "606 Hz", "673 Hz"]
}

test "a damaged link says so, and the shelf can be played instead" {
  tab = open_page("/?drum=AAAA")
  expect tab.has_text(css(".toast"), "couldn't be read")
  expect tab.texts(css(".mystery h2")) == ["Mystery I"]
}

test "a friend's drum of many rooms has its lowest tone listed" {
  tab = open_page("/?drum={code.encode(hotel(7, 1))}")
  expect tab.texts(css(".wanted")) == ["1993 Hz", "2000 Hz", "2000 Hz", "2000 Hz", "2000 Hz"]
}

// Saves the work as it was saved when a gift was known by its pitches.
fn open_with_old_work(hidden: Outline, name: Str) -> BrowserTab {
  tab = open_page()
  drum = code.encode(rectangle(100, 200, 600, 400))
  tab.store(:local, "progress", ordinary_save([(name, drum)], latest: name, solved: name))
  tab.visit("/?drum={code.encode(hidden)}")
  tab
}

test "work on a gift is kept, though its sixth tone has since been corrected by a cent" {
  tab = open_with_old_work(flower(12), "gift 8010 8757 8757 8809 8809 8810")
  expect extent(tab) == [100, 200, 700, 600]

  // That match may have been of another gift, so this one stays under its cloth.
  expect tab.texts(css(".mystery h2")) == ["The gift"]
}

test "a gift that was matched under its old name stays matched, and new work on it is kept" {
  tab = open_with_old_work(flower(12), "gift 8010 8757 8757 8809 8809 8809")
  drag(tab, [(700, 600), (800, 600)])
  tab.reload()
  expect extent(tab) == [100, 200, 800, 600]
  expect tab.texts(css(".mystery h2")) == ["The gift was a friend's drum"]
}

test "by ear, old work on a gift is left alone, and a challenge gives the drum on the board" {
  tab = open_with_old_work(flower(12), "gift 8010 8757 8757 8809 8809 8809")
  expect not tab.is_checked("By ear") and extent(tab) == [100, 200, 700, 600]
  tab.click("By ear")
  expect extent(tab) == round_extent and tab.texts(css(".mystery h2")) == ["The gift"]

  tab.type("Size", "500")
  tab.click("Challenge a friend")
  expect tab.value("Link").ends_with(round_gift(500))
}

test "the plain address forgets the last mystery only after work on a gift, and no drum is lost" {
  tab = open_page()
  tab.click("Mystery II")
  tab.type("Size", "640")
  tab.visit(round_gift(500))
  tab.visit("/")
  expect tab.texts(css(".mystery h2")) == ["Mystery II"]

  tab.visit(round_gift(500))
  tab.type("Size", "450")
  tab.visit("/")
  expect tab.texts(css(".mystery h2")) == ["Mystery I"]
  tab.click("Mystery II")
  expect tab.value("Size") == "640"
  tab.visit(round_gift(500))
  expect tab.value("Size") == "450"
}
