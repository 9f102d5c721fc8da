// Opens the last screen on an envelope that a test has described.
import json { Json }
import test_tabs { BrowserTab, open_tab }

// Each office has left one upright date circle on it.
pub data Kept {
  poise: Int = 100,
  offices_without_clerk: Int = 0,
  close_shaves: Int = 0,
  percent_inked: Int = 21,
  // These are the days from posting to each office.
  days: List<Int> = [0, 4, 8, 12, 16, 20],
  // These are the offices where she won. If it's none, the envelope is from before commissions.
  seals: List<Int>? = none,
  // Without this, the envelope is from before Sulk Time.
  has_sulk_time: Bool = false,
}

pub fn open_kept(kept: Kept) -> BrowserTab { open_stored(json.encode(as_stored(kept))) }

// The best offer so far is 1,760.
pub fn open_stored(envelope: Str) -> BrowserTab {
  tab = open_tab("/")
  tab.store(:local, "dodging-the-postmark", `{"best_offer":1760}`)
  tab.store(:local, "dodging-the-postmark-envelope", envelope)
  tab.reload()
  tab.click("See your last envelope")
  tab
}

pub fn save_picture(tab: BrowserTab) -> Text {
  tab.click("Save the envelope")
  tab.downloads().last()?.text() else panic("nothing was saved")
}

// These are the shapes that browsers have stored. They aren't the program's own types, so that a
// change to those can't change what's tested. A field that's none is left out, as it used to be.
data Stored is Json { letter: Letter, visits: List<Visit>, face: Face, head: Spot }
data Letter is Json { postmarks: List<Postmark>, office: Int, day: Int }
data Postmark is Json { mark: Mark, office: Int, day: Int, calendar: Text? }
data Mark is Json { die: Text, x: Int, y: Int, tilt: Int }
data Spot is Json { x: Int, y: Int }

data Face is Json {
  stains: List<Postmark>,
  splashes: List<Postmark>,
  poise: Int,
  close_shaves: Int,
}

data Visit is Json {
  office: Int,
  day: Int,
  calendar: Text?,
  inked: Int,
  clerk_tries: Int,
  won_commission: Bool?,
}

fn as_stored(kept: Kept) -> Stored {
  var postmarks = List<Postmark>(), visits = List<Visit>()
  for office, day in kept.days {
    calendar: Text? = if kept.has_sulk_time and office == 4 { "sulk_time" } else { none }
    (x, y) = (90 + 140 * (office % 3), 110 + 340 * (office / 3))
    mark = Mark { die: "date_circle", x, y, tilt: 0 }
    postmarks.push(Postmark { mark, office, day, calendar })
    visits.push(Visit {
      office,
      day,
      calendar,
      inked: kept.percent_inked * (office + 1) / 6,
      clerk_tries: if office < kept.offices_without_clerk { 0 } else { 3 },
      won_commission: kept.seals.map(offices => offices.has(office)),
    })
  }

  splashes = List.filled((100 - kept.poise) / 5, postmarks[0])
  Stored {
    letter: Letter { postmarks, office: 5, day: kept.days[5] },
    visits,
    face: Face { stains: [], splashes, poise: kept.poise, close_shaves: kept.close_shaves },
    head: Spot { x: 230, y: 290 },
  }
}

test "an old envelope is stored without the fields that came later" {
  oldest = json.encode(as_stored(Kept {}))
  expect not oldest.contains("won_commission") and not oldest.contains("calendar")
  newest = json.encode(as_stored(Kept { seals: [], has_sulk_time: true }))
  expect newest.contains(`"won_commission":false`) and newest.contains(`"calendar":"sulk_time"`)
}
