// The desk's layouts, which are in site/layouts.css.
import test_tabs { css }
import ./player { start_game }

with test_tabs

table Part      | selector: Str {
  map           | ".chart"
  her_picture   | ".reflection"
  clerk_picture | ".gauge svg"
  remark        | ".mirror q"
  dot           | "li[aria-current] .dot"
  other_offices | "li:last-child"
  hint          | ".pause p"
}

test "each layout hides just what its table says" {
  strips: List<Part> = [:other_offices, :hint]
  pictures: List<Part> = [:her_picture, :clerk_picture]
  map: List<Part> = [:map]
  cramped = map + pictures + [:remark, :dot] + strips
  tab = start_game()
  for (width, height, hidden) in [
    // Wide
    (1001, 541, List<Part>()),
    // Sideways
    (1000, 541, strips),
    (1001, 540, strips),
    (801, 480, strips),
    (800, 480, pictures + strips),
    (700, 381, pictures + strips),
    (700, 380, map + pictures + strips),
    (568, 520, pictures + strips),
    // Upright
    (500, 521, map + strips),
    (1001, 1001, map + strips),
    // Cramped
    (500, 520, cramped),
    (567, 540, cramped),
  ] {
    tab.resize(width, height)
    expect (width, height, Part.all.filter(part => not tab.is_visible(css(part.selector))))
      == (width, height, hidden)
  }
}

test "the stamp has its size on each side of a change of layout" {
  tab = start_game()
  for (width, height, stamp_width) in [
    (500, 520, 342), (500, 521, 190), (567, 520, 388), (568, 520, 295), (390, 800, 366),
    (1920, 1080, 891),
  ] {
    tab.resize(width, height)
    expect tab.bounding_box(css(".stage")).width.round() == F64(stamp_width)
  }
}
