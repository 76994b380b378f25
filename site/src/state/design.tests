import random
import test_tabs { BrowserTab }
import ../audio/speaker { Speaker }
import ../helpers { SilentSpeaker, open_porch, store_chime }
import ../rules/notes { Scale }

with test_tabs, Speaker = SilentSpeaker {}

fn drag_through(tab: BrowserTab, slider: Str, stops: [F64]) {
  tab.point_at(slider, stops[0], 8.0)
  tab.pointer_down()
  for x in stops[1..] { tab.point_at(slider, x, 8.0) }
  tab.pointer_up()
}

// With only two stops, a drag often ends where the last one did.
test "Undo takes back each drag that changed the chime, as far as another tab's change" {
  set_time_limit(180s)
  var rng = random.new(1), to_undo = List<Text?>()
  tab = open_porch()
  store_chime(tab, Chime(:major, :brass))
  tab.click("Cut and drill")
  for _ in 0..40 {
    earlier = tab.stored(:local, "chime")
    match rng.below(8) {
      0 => {
        store_chime(tab, Chime(Scale.all[rng.below(3)], :steel))
        if tab.stored(:local, "chime") != earlier { to_undo.clear() }
      }
      1 | 2 => if to_undo.pop() is some(expected) {
        tab.click("Undo")
        expect tab.stored(:local, "chime") == expected
      }
      else => {
        stops = List.filled_by(2, _ => [80.0, 200.0][rng.below(2)])
        drag_through(tab, ["Length", "Hanging point"][rng.below(2)], stops)
        if tab.stored(:local, "chime") != earlier { to_undo.push(earlier) }
      }
    }

    expect tab.is_disabled("Undo") == to_undo.is_empty()
  }
}
