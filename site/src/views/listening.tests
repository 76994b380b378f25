import test_tabs { BoundingBox, BrowserTab, css, wait }
import ../audio/speaker { Speaker }
import ../helpers { SilentSpeaker, heard, heard_pairs, open_porch, open_with_tune, play_for }
import ../rules/vector { Vector }

with test_tabs, Speaker = SilentSpeaker {}

// The first two numbers in an attribute.
fn point_in(tab: BrowserTab, selector: Str, attribute: Str) -> Vector {
  text = (tab.attribute(css(selector), attribute) else "")
    .replace("translate(", "")
    .replace(")", "")
    .replace(",", " ")
  numbers = text.words().list().filter_map(word => word.to_float())
  Vector { x: numbers[0], y: numbers[1] }
}

test "the arrows, the count and the latest strikes are just what the speaker played" {
  tab = open_porch()
  play_for(tab, 15s)
  played = heard()
  expect played.size > 30
  expect tab.texts(css(".strike-count")) == ["{played.size} strikes"]
  expect tab.texts(css(".latest .note-chip")) == played[played.size - 9..]

  expect tab.count(css(".arrow")) == heard_pairs().size
  most = heard_pairs().values().max() else 0
  for (from, to), count in heard_pairs() {
    width = tab.attribute(css(".arrow[aria-label^='{from} to {to}'] path"), "stroke-width")
    expect (width == "6") == (count == most)
    tip = point_in(tab, ".arrow[aria-label='{from} to {to}: {count}'] polygon", "points")
    target = point_in(tab, "[aria-label='Only arrows from {to}']", "transform")
    expect (tip - target).length() < 22.0
  }
}

test "picking a tube shows just its arrows, each with its number, until it's picked again" {
  tab = open_porch()
  play_for(tab, 15s)
  tab.click("Only arrows from E5")
  var expected = 0
  for (from, to), count in heard_pairs() {
    if from != "E5" { continue }
    expected += 1
    expect tab.texts(css(".arrow[aria-label^='E5 to {to}'] text")) == ["{count}"]
  }

  expect expected > 1 and tab.count(css(".arrow")) == expected
  tab.press_in("Only arrows from E5", "enter")
  expect tab.count(css(".arrow")) == heard_pairs().size
}

fn is_under_disc(box: BoundingBox, disc: BoundingBox) -> Bool {
  radius = disc.width / 2.0
  (x, y) = (disc.x + radius, disc.y + radius)
  (x.clamp(box.x, box.x + box.width) - x).hypot(y.clamp(box.y, box.y + box.height) - y) < radius
}

// The counts on the map that a tube or another count lies over.
fn covered_counts(tab: BrowserTab) -> List<Text> {
  boxes = tab.bounding_boxes(css(".arrow text"))
  discs = tab.bounding_boxes(css(".map .disc"))
  var covered = List<Text>()
  for at, count in tab.texts(css(".arrow text")) {
    box = boxes[at]
    if discs.any(disc => is_under_disc(box, disc))
        or boxes.count(other => other.overlaps(box)) > 1 {
      covered.push(count)
    }
  }

  covered
}

fn skip(tab: BrowserTab) {
  tab.click("Skip 5 minutes")
  wait(11s)
}

test "the count from D5 to F5 isn't under the E5 that hangs between them" {
  set_time_limit(120s)
  tab = open_porch()
  tab.type("Scale", "Major")
  skip(tab)
  tab.click("Only arrows from D5")
  expect covered_counts(tab) == []
}

test "with any number of tubes, and any of them picked, every count that's drawn is in the clear" {
  set_time_limit(300s)
  tab = open_porch()
  tab.type("Scale", "Major")
  for name in ["D5", "F5", "A5", "B5", "C6"][..each(0..=5)] { tab.click("Hang {name}") }
  tab.click("Brisk")
  skip(tab)
  expect covered_counts(tab) == []
  for name in tab.texts(css(".map .note text")) {
    tab.click("Only arrows from {name}")
    expect covered_counts(tab) == [] and tab.count(css(".arrow text")) == tab.count(css(".arrow"))
  }
}

test "skipping ahead records five minutes in silence, even from still air, and Clear forgets them" {
  tab = open_porch()
  tab.click("Turn sound on")
  tab.click("Skip 5 minutes")
  expect tab.is_disabled("Skip 5 minutes")
  expect test_tabs.becomes_true(20s, () => tab.is_enabled("Skip 5 minutes"))
  count = tab.texts(css(".strike-count"))[0].cut(' ').0.to_int() else 0
  expect 250 < count < 400 and heard().size < 3

  tab.click("Still")
  wait(10s)
  tab.click("Clear")
  expect tab.is_visible("0 strikes") and tab.count(css(".arrow")) == 0
  expect tab.is_visible("Nothing has struck yet. Fan a gust.") and tab.is_disabled("Clear")
}

test "the favorite melodies are those that the speaker played most, and can be played back" {
  tab = open_porch()
  play_for(tab, 40s)
  played = heard()
  runs = List.filled_by(played.size - 3, at => played[at..at + 4].join(" "))
  shown = tab.texts(css(".favorites .note-chip"))
  melodies = [0, 4, 8].map(at => shown[at..at + 4].join(" "))
  counts = melodies.map(melody => runs.count(other => other == melody))
  expect tab.texts(css(".favorites .muted")) == counts.map(count => "{count} times")
  expect runs.all(run => melodies.has(run) or runs.count(other => other == run) <= counts[2])
  expect counts[0] >= counts[1] >= counts[2]

  tab.click("Play {melodies[1]}")
  wait(3s)
  expect heard()[played.size..].join(" ") == melodies[1]
}

// The record on show has this many strikes, and ends with the same ones.
fn shows_record(tab: BrowserTab, played: [Text]) -> Bool {
  tab.texts(css(".strike-count")) == ["{played.size} strikes"]
    and tab.texts(css(".latest .note-chip")) == played[played.size - 9..]
}

test "rehung in mid swing, each order has just its own strikes, and Clear leaves the other's" {
  tab = open_with_tune("C E A")
  tab.click("Turn sound on")
  tab.click("Brisk")
  wait(6s)
  first = heard()

  tab.click("Hang them this way")
  expect tab.is_visible("0 strikes")
  wait(6s)
  switched_back = heard().size
  expect shows_record(tab, heard()[first.size..])

  tab.click("Clear")
  tab.click("Undo")
  expect shows_record(tab, first)
  wait(2s)
  expect heard().size > switched_back and shows_record(tab, first + heard()[switched_back..])
}

test "a new metal or hanging point adds to the same record, without the mallet's tap" {
  tab = open_porch()
  tab.click("Turn sound on")
  tab.click("Brisk")
  wait(5s)
  tab.click("Steel")
  wait(5s)
  earlier = heard()
  expect shows_record(tab, earlier)

  tab.click("Cut and drill")
  tab.press_in("Hanging point", "right")
  expect heard() == earlier + ["C5"]
  wait(2s)
  later = heard()[earlier.size + 1..]
  expect not later.is_empty() and shows_record(tab, earlier + later)
}
