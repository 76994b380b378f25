import random
import test_tabs { BoundingBox, BrowserTab, css, open_blank_tab, open_tab, wait }
import ../audio/speaker { Speaker }
import ../helpers { SilentSpeaker, heard, hung, open_porch, play_for, show_tune_panel, store_chime }
import ../rules/chime { Chime }

with test_tabs, Speaker = SilentSpeaker {}

test "a new scale is hung, drawn and heard, and keeps the metal" {
  tab = open_porch()
  tab.click("Copper")
  tab.type("Scale", "Blues")
  expect hung(tab) == "C5 E♭5 F5 F♯5 G5 B♭5 C6"
  expect tab.attribute("Copper", "aria-pressed") == "true"
  play_for(tab, 30s)
  expect Set.of(heard()) == Set.of(tab.texts(css(".order .note-chip")))
  expect Set.of(heard()) == Set.of(tab.texts(css(".stamp")))
}

test "the rack hangs up to eight tubes, and leaves at least three" {
  tab = open_porch()
  tab.click("Hang G6")
  tab.click("Hang G4")
  expect hung(tab) == "C5 D5 E5 G5 A5 C6 G6 G4"
  expect tab.is_disabled("Hang A4") and tab.is_visible("All 8 hooks are taken.")
  for name in ["C5", "E5", "G5", "A5", "G6"] { tab.click("Hang {name}") }
  expect hung(tab) == "D5 C6 G4"
  expect tab.is_disabled("Hang D5") and tab.is_visible("A chime needs at least 3.")
}

test "a tube is dragged to a new place" {
  tab = open_porch()
  tab.drag(css(".order .note-chip", text: "C5"), css(".order .note-chip", text: "E5"))
  expect hung(tab) == "D5 E5 C5 G5 A5 C6"
}

test "a new arrangement starts a new record, and Undo brings the old one back" {
  tab = open_porch()
  play_for(tab, 5s)
  counted = tab.texts(css(".strike-count"))
  tab.click("Only arrows from D5")
  tab.click("Hang D5")
  expect tab.is_visible("0 strikes")
  tab.click("Gust")
  wait(15s)
  expect tab.count(css(".arrow")) > 0

  tab.click("Undo")
  expect hung(tab) == "C5 D5 E5 G5 A5 C6" and tab.is_disabled("Undo")
  expect tab.texts(css(".strike-count")) == counted
}

test "a chime goes on swinging in a new metal, and starts from rest with a tube fewer" {
  (change, is_swinging) = each(("Copper", true), ("Hang D5", false))
  tab = open_porch()
  tab.click("Turn sound on")
  tab.click("Brisk")
  wait(4s)
  tab.click("Still")
  tab.click(change)
  played = heard().size
  wait(5s)
  expect (heard().size > played) == is_swinging
}

test "the chime outlasts a reload, and Undo can't erase another tab's change" {
  tab = open_porch()
  tab.click("Hang D5")
  other = open_tab("/")
  other.click("Hang E5")
  expect hung(tab) == "C5 G5 A5 C6" and tab.is_disabled("Undo")
  tab.reload()
  expect hung(tab) == "C5 G5 A5 C6"
}

test "a tab that slept through another's change builds on it" {
  tab = open_porch()
  tab.click("Brass")
  store_chime(tab, Chime(:blues, :steel), is_heard: false)
  tab.click(each("Copper", "Undo"))
  tab.reload()
  expect hung(tab) == "C5 E♭5 F5 F♯5 G5 B♭5 C6"
}

test "the page works when what was saved is damaged, and nothing more can be" {
  tab = open_blank_tab()
  tab.store(:local, "chime", `{"scale":"major","metal":"brass","tubes":[]}`)
  tab.set_storage_full(true)
  tab.visit("/")
  tab.click("Hang G4")
  expect hung(tab) == "C5 D5 E5 G5 A5 C6 G4"
}

test "changes that can't be saved still build on each other, and can be undone" {
  tab = open_porch()
  tab.click("Hang D5")
  tab.set_storage_full(true)
  for button in ["Hang G4", "Hang A4", "Hang E5", "Undo"] { tab.click(button) }
  show_tune_panel(tab)
  expect hung(tab) == "C5 E5 G5 A5 C6 G4 A4"

  tab.type("Your tune", "C E")
  for target in ["Westminster", "Keep mine", "Your tune"] { tab.click(target) }
  expect tab.value("Your tune") == "C E"
}

fn chosen_key(tab: BrowserTab) -> Text {
  tab.texts(css("[aria-describedby=unreachable-keys] option"))[tab.value("Key").to_int() else -1]
}

test "a new key moves the tubes as they hang, has its own record, and is one step to undo" {
  tab = open_porch()
  var designed = Chime(:major_pentatonic, :copper)
  designed.rehang([72, 76, 74, 79, 81, 84])
  designed.move_cord(76, 500)
  store_chime(tab, designed)
  play_for(tab, 5s)
  (counted, arrows) = (tab.texts(css(".strike-count")), tab.count(css(".arrow")))
  expect arrows > 0 and tab.count(css("#unreachable-keys")) == 0

  tab.type("Key", "G")
  expect hung(tab) == "G4 B4 A4 D5 E5 G5" and tab.attribute("Copper", "aria-pressed") == "true"
  expect tab.is_visible("0 strikes") and tab.count(css(".arrow")) == 0
  for button in ["Cut and drill", "Work on B4"] { tab.click(button) }
  expect tab.value("Hanging point") == "500"

  for button in ["Hang tubes", "Undo"] { tab.click(button) }
  expect chosen_key(tab) == "C" and hung(tab) == "C5 E5 D5 G5 A5 C6" and tab.is_disabled("Undo")
  expect tab.texts(css(".strike-count")) == counted and tab.count(css(".arrow")) == arrows

  // Down 6 would take C5 to F♯4.
  tab.type("Key", "F♯")
  expect hung(tab) == "F♯5 B♭5 A♭5 C♯6 E♭6 F♯6"
}

test "a new scale is hung and stocked in the key, which outlasts a reload" {
  tab = open_porch()
  tab.type("Key", "G")
  tab.type("Scale", "Minor pentatonic")
  if each(false, true) { tab.reload() }
  expect chosen_key(tab) == "G" and hung(tab) == "G4 B♭4 C5 D5 F5 G5"
  expect tab.texts(css(".rack .name")).join(" ") == "G4 B♭4 C5 D5 F5 G5 B♭5 C6 D6 F6 G6"
}

const saved_before_keys = `{"scale":"major","metal":"brass","tubes":[{"note":67,"hanging_point":224},{"note":72,"hanging_point":224},{"note":89,"hanging_point":224}]}`

test "a chime from before there were keys is in C, and says why most keys can't be chosen" {
  tab = open_blank_tab()
  tab.store(:local, "chime", saved_before_keys)
  tab.visit("/")
  expect chosen_key(tab) == "C" and hung(tab) == "G4 C5 F6"
  expect tab.texts(css("[aria-describedby=unreachable-keys] option:enabled")) == ["C", "C♯", "D"]
  expect tab.is_visible(
    "These tubes can't move to E♭, E, F, F♯, G, A♭, A, B♭, B: one would land outside G4 to G6."
  )

  tab.type("Key", "D")
  expect hung(tab) == "A4 D5 G6"
}

test "a tab that slept can't move another's chime to a key that it doesn't reach" {
  tab = open_porch()
  tab.store(:local, "chime", saved_before_keys, is_heard: false)
  tab.type("Key", "G")
  expect chosen_key(tab) == "C" and hung(tab) == "G4 C5 F6" and tab.is_disabled("Undo")
}

fn right(box: BoundingBox) -> F64 { box.x + box.width }

fn bottom(box: BoundingBox) -> F64 { box.y + box.height }

fn is_inside(inner: BoundingBox, outer: BoundingBox) -> Bool {
  outer.x <= inner.x
    and right(inner) <= right(outer)
    and outer.y <= inner.y
    and bottom(inner) <= bottom(outer)
}

fn expect_clear_names(tab: BrowserTab) {
  rack = tab.bounding_box(css(".rack"))
  names = tab.bounding_boxes(css(".rack .name"))
  pipes = tab.bounding_boxes(css(".rack .pipe"))
  for at, name in names {
    expect is_inside(name, rack) and is_inside(pipes[at], rack) and name.height >= 16.0

    // It's centered on top of its own tube, and further from every other tube and name.
    expect (name.x + right(name) - pipes[at].x - right(pipes[at])).abs() < 1.0
    expect 0.0 <= pipes[at].y - bottom(name) <= 2.5
    room = BoundingBox { x: name.x - 2.5, y: name.y - 8.0, width: name.width + 5.0, height: 24.0 }
    expect names.count(it => it.overlaps(room)) == 1 and not pipes.any(it => it.overlaps(room))
  }

  boxes = tab.bounding_boxes(css(".order li"))
  for at, chip in tab.bounding_boxes(css(".order .note-chip")) {
    expect is_inside(chip, boxes[at]) and chip.height >= 22.0
    expect boxes.count(box => box.overlaps(chip)) == 1
  }

  expect not tab.overflows_horizontally(css("html, .panel, .name, .order .note-chip"))
}

test "the names of 23 tubes on the rack are apart, and those in Hanging order are in their boxes" {
  set_time_limit(120s)
  var crowded = Chime(:major, :aluminum)
  crowded.rehang([68, 70, 73, 75, 78, 80, 85, 87])
  tab = open_porch()
  store_chime(tab, crowded)
  tab.resize(each(320, 390, 1100), 740)
  expect tab.count(css(".rack .name")) == 23
  expect_clear_names(tab)
}

// Some tubes are from outside the scale, which is what crowds the rack.
fn drawn_chime(edit rng: random.Rng, scale: Scale) -> Chime {
  key = notes.keys[rng.below(12)]
  var drawn = Chime(scale, Metal.all[rng.below(4)], key: key)
  var choices = notes.all().filter(note => rng.below(4) == 0 or not scale.has(key, note))
  rng.shuffle(edit choices)
  drawn.rehang(choices[..3 + rng.below(6)])
  drawn
}

// The panel is at its narrowest at 320, and where the layout changes, at 736 and 1,056.
test "any chime's names are clear, full size and with their own tubes, in any window" {
  set_time_limit(180s)
  var rng = random.new(1)
  tab = open_porch()
  for scale in Scale.all {
    for chime in [
      Chime(scale, :aluminum, key: notes.keys[rng.below(12)]),
      drawn_chime(edit rng, scale),
    ] {
      store_chime(tab, chime)
      for width in [320, 736, 1056, 321 + rng.below(100), 421 + rng.below(1500)] {
        tab.resize(width, 500)
        expect_clear_names(tab)
      }
    }
  }
}
