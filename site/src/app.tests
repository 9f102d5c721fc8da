import test_tabs { css, open_blank_tab, open_tab }
import ./player

with test_tabs

test "the duchess sits for her portrait" {
  tab = open_tab("/")
  expect tab.attribute(css(".features"), "data-expression") == "radiant"
}

test "a postmark gives its town and its date" {
  tab = open_tab("/")
  expect tab.texts(css(".town text")).join("") == "PORTDRIZZLE"
  expect tab.texts(css(".date")) == ["3 APR"]
}

test "the first screen warns that short ink lowers the offer" {
  expect open_tab("/")
    .has_text(css(".how-to"), "Short ink at the end lowers the collector’s offer.")
}

test "the first screen explains commissions" {
  expect open_tab("/").has_text(css(".how-to"), "Each office has a commission worth 200 crowns")
}

test "the first journey in README.md goes as it says" {
  set_time_limit(2m)

  tab = player.start_with(each("Bull’s-eye", "Pose", "Obliterator"))
  expect tab.texts(css(".arrival > *"))[..2] == ["Great Ormolu", "28 March 1887 · 8% must be inked"]

  player.wait_for(tab, ".outline")
  tab.key_down("left")
  player.wait_for(tab, ".thump")
  expect tab.texts(css(".reading p")) == ["Poise 100", "Stamp inked 3%"]

  tab.key_up("left")
  player.wait_for(tab, ".outline")
  player.wait_for(tab, ".thump")
  expect tab.texts(css(".poise p")) == ["Poise 80"]
}

test "the first screen fits a phone" {
  tab = open_tab("/")
  tab.resize(360, 740)
  expect not tab.overflows_horizontally(css("html"))
  button = tab.bounding_box("Post the letter")
  expect button.y + button.height <= 740.0
}

fn opens_with_title_in_sight(width: Int, height: Int) -> Bool {
  tab = open_blank_tab()
  tab.resize(width, height)
  tab.visit("/")
  boxes = tab.bounding_boxes(css("h1, .primary"))
  tab.close()
  boxes.all(box => box.y >= 0.0 and (box.y + box.height).floor() <= F64(height))
}

test "the page opens on its title on a phone that's held sideways" {
  expect opens_with_title_in_sight(844, 390)
}

test "in a window of any shape, the page opens with its title and its button in sight" {
  set_time_limit(2m)

  expect opens_with_title_in_sight(each(320, 568, 768, 1366), each(320, 480, 541, 620, 641, 841))
}

test "pressing things at random breaks nothing" {
  set_time_limit(2m)

  player.start_game().run_random_steps(60)
}
