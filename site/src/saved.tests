import test_tabs { BrowserTab, css, open_tab, wait }
import ./kept { open_stored, save_picture }
import ./player { start_game, wait_for }

with test_tabs

test "a worse journey is kept, though not as the best offer, even after one that's cut short" {
  set_time_limit(4m)

  tab = open_tab("/")
  tab.store(:local, "dodging-the-postmark", `{"has_sound":false,"best_offer":1234}`)
  if each(false, true) {
    tab.store(:local, "dodging-the-postmark-envelope", `{"letter":`)
  }

  tab.reload()
  expect not tab.is_visible("See your last envelope")

  // She never moves.
  tab.set_frame_rate(10)
  tab.click("Post the letter")
  wait(3m)
  expect tab.texts(css(".best")) == ["Your best offer is 1,234 crowns."]

  tab.reload()
  tab.click("See your last envelope")
  expect tab.count(css("#cover .ink .print")) == 25 + 6 * 3
  expect player.expression(tab, "#cover") == "inconsolable"
}

test "a better offer that another tab makes during a journey isn't replaced" {
  set_time_limit(4m)

  tab = start_game()
  tab.store(:local, "dodging-the-postmark", `{"has_sound":false,"best_offer":1234}`)
  wait(3m)
  expect tab.texts(css(".best")) == ["Your best offer is 1,234 crowns."]
}

// All that the last screen says, and the whole picture as it's saved.
fn look_and_save(tab: BrowserTab) -> (List<Text>, Text) {
  picture = save_picture(tab)
  (tab.texts(css(".sheet > *")), picture)
}

test "however the last screen is left, all of it comes back just as it was" {
  set_time_limit(5m)

  tab = start_game()
  tab.reload()
  expect not tab.is_visible("See your last envelope")
  tab.click("Post the letter")
  player.spread_three_marks(tab)
  wait(3m)
  delivered = look_and_save(tab)

  tab.reload()
  tab.click("See your last envelope")
  expect look_and_save(tab) == delivered

  tab.click("Post another")
  wait_for(tab, ".thump")
  tab.close()
  later = open_tab("/")
  later.click("See your last envelope")
  expect look_and_save(later) == delivered
}

const before_commissions: Str = embed "old_envelopes/before_commissions.json"
const before_sulk_time: Str = embed "old_envelopes/before_sulk_time.json"

test "an envelope from before commissions opens as it did, with no seals and no line for them" {
  tab = open_stored(before_commissions)
  expect tab.texts(css("dd")) == ["1,000", "500", "260", "1,760 crowns"]
  expect not tab.has_text(css("dl"), "commission") and tab.count(css(".seal")) == 0
  expect tab.texts(css(".best")) == ["Your best offer is 1,760 crowns."]
}

test "an envelope from before Sulk Time opens with its seals, its stain and the mainland's dates" {
  tab = open_stored(before_sulk_time)
  expect tab.texts(css("dd")) == ["900", "400", "220", "1,000", "2,520 crowns"]
  expect tab.count(css(".seal")) == 5 and tab.count(css("#cover .stains .die-cork")) == 1
  expect tab.texts(css(".forwarding text:nth-child(2)"))[4] == "Too cheerful. Deported. 13 Apr"
}
