import test_tabs { BrowserTab, css, wait }
import ./player { start_game, wait_for }

with test_tabs

test "the gauge shows the ink against the quota, and the clerk dozes once it's met" {
  tab = start_game()
  expect tab.texts(css(".gauge b, .gauge small")) == ["0%", "The clerk wants 8%."]
  expect tab.attribute(css(".clerk"), "data-temper") == "suspicious"
  player.spread_three_marks(tab)
  expect tab.texts(css(".enough b")) == ["9%"]
  expect tab.attribute(css(".gauge .level"), "style") == "width: 15%;"
  expect tab.attribute(css(".gauge .quota"), "style") == "left: 13%;"
  expect tab.attribute(css(".clerk"), "data-temper") == "dozing"
  wait(3s)
  expect tab.texts(css(".gauge b, .gauge small")) == ["9%", "The clerk wants 16%."]
  expect tab.count(css(".enough")) == 0
}

test "a direct hit shows in her mirror, and costs her 20" {
  tab = start_game()
  expect tab.texts(css(".mirror q, .poise b")) == ["At last, the public may admire me.", "100"]
  wait_for(tab, ".thump")
  expect tab.texts(css(".mirror q, .poise b")) == ["I have been cancelled!", "80"]
  expect tab.count(css(".mirror .stains .die-date_circle")) == 1
}

fn clerk_picture(tab: BrowserTab) -> Text? { tab.attribute(css(".clerk"), "data-temper") }

test "if she never moves she's queasy, and the clerk is irate just while he's there" {
  tab = start_game()
  wait_for(tab, ".thump")
  wait_for(tab, ".stalker")
  expect player.expression(tab, ".head") == "queasy" and clerk_picture(tab) == "suspicious"
  expect player.expression(tab, ".mirror") == "queasy"

  wait_for(tab, ".stalker .arm")
  expect clerk_picture(tab) == "irate"
  expect tab.texts(css(".mirror q")) == ["Unhand that stamp, you horrid little man!"]

  wait_for(tab, ".arrival")
  expect tab.texts(css(".arrival b")) == ["Port Drizzle"] and clerk_picture(tab) == "suspicious"
  expect tab.texts(css(".mirror q")) == ["This damp will be the death of my wig."]
}

test "the map and the itinerary follow the letter, and agree with its postmarks" {
  tab = start_game()
  expect tab.count(css(".traveled")) == 0 and tab.texts(css("time")) == ["28 Mar"]
  player.spread_three_marks(tab)
  wait(3s)
  wait_for(tab, ".thump")
  expect tab.texts(css(".itinerary .kicker")) == ["Office 2 of 6"]
  expect tab.has_text(css("[aria-current]"), "Port Drizzle") and tab.count(css(".traveled")) == 1
  expect tab.texts(css("time")).map(date => date.upper_ascii()) == tab.texts(css(".ink .date"))
}
