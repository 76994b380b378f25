// Where a tune is typed or a song is taken, and the warnings about words that weren't read.
import widgets/dialog
import ../../rules/sheet { Sheet, max_characters }
import ../../rules/songs { Song }
import ../../state/favoring

pub view TuneField() {
  <label>
    "Your tune"
    <textarea
      aria-label="Your tune"
      rows="2"
      spellcheck="false"
      autocapitalize="off"
      placeholder="C E A G E C"
      value={favoring.text}
      on.focus={favoring.read_again()}
      on.input={favoring.retype(value)}
    ></textarea>
    <small>"Type letters, such as E, F# or Bb, or add an octave: C6."</small>
  </label>
  <div class="songs">
    "Or try"
    for song in Song.all {
      <button class="link" on.click={try_song(song)}>{song.title}</button>
    }
  </div>
}

// Undo is only for the chime, so it couldn't bring back a tune that someone typed.
action try_song(song: Song) {
  skip if running

  favoring.read_again()
  if not songs.is_own_tune(favoring.text) or await may_replace_with(song) {
    favoring.replace_tune(song.text)
  }
}

fn may_replace_with(song: Song) -> Bool {
  question = "Replace your tune with {song.title}?"
  await dialog.confirm(question, accept: "Replace it", decline: "Keep mine", is_destructive: true)
}

pub view UnreadWords(sheet: Sheet) {
  if not sheet.skipped.is_empty() {
    <p class="warning skipped">
      "Skipped “{sheet.skipped.join(" ")}”. A note is a letter from A to G. Write the letter, at most one sharp or flat, and then the octave, as in Eb5."
    </p>
  }
  if sheet.is_too_long {
    <p class="warning">
      "Only the words that end within the first {max_characters} characters are read. The rest is left out."
    </p>
  }
}
