import ../helpers { c6_first, tune_of }
import ./notes { Note }
import ./sheet { Sheet }
import ./tune { Tune }

test "every song can be read, and fits on a chime" {
  sheet = Sheet.read(each(Song.all).text)
  expect sheet.skipped.is_empty() and Tune.of(sheet, 0, c6_first).completed(c6_first) is not none
}

test "every song has the same notes whatever is hung" (hung: List<Note>) {
  for song in Song.all { expect tune_of(song.text, hung) == tune_of(song.text, []) }
}

test "a tune is someone's own unless it's blank, or a song's very text" {
  song = each(Song.all)
  expect not is_own_tune(" \n") and not is_own_tune(song.text) and is_own_tune("{song.text} C5")
}
