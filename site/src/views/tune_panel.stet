// Where a tune is typed, and a hanging order is suggested for it.
import icons { Icon }
import widgets/dialog
import ../rules/arranging { SourPair, Step }
import ../rules/chime { max_tubes }
import ../rules/fitting
import ../rules/notes { Note, Pitch }
import ../rules/share { Share }
import ../rules/tune { Sheet, Shift, Song, Tune, max_characters, max_shift }
import ../state/design
import ../state/favoring
import ../state/recording
import ./note_colors { Chip }
import ./play_button { PlayButton }

pub view TunePanel() {
  live sheet = Sheet.read(favoring.text)
  live parsed = @sheet.tune(favoring.shift, design.order)
  live steps = arranging.steps(@parsed.notes)

  <TuneField/>
  if not @sheet.skipped.is_empty() {
    <p class="warning skipped">
      "Skipped “{@sheet.skipped.join(" ")}”. A note is a letter from A to G. Write the letter, at most one sharp or flat, and then the octave, as in Eb5."
    </p>
  }
  if @sheet.is_too_long {
    <p class="warning">
      "Only the words that end within the first {max_characters} characters are read. The rest is left out."
    </p>
  }
  if not favoring.text.is_blank() { <ShiftButtons/> }
  if not @parsed.notes.is_empty() {
    <LinkedNotes melody={@parsed.notes}/>
    <OutOfReach pitches={@parsed.out_of_reach()}/>
    <MissingTubes parsed={@parsed}/>
    <Fitting sheet={@sheet}/>
  }
  if @steps.is_empty() {
    <p class="muted">
      "The striker tends to go from a tube to its neighbor. Give it two or more different notes, and get the hanging order that suits them best."
    </p>
    <Semitones/>
  } else {
    <Advice melody={@parsed.notes} step_count={@steps.size}/>
    <WindShare steps={@steps}/>
  }
}

// Undo is only for the chime, so it couldn't bring back a tune that someone typed.
action try_song(song: Song) {
  skip if running

  favoring.read_again()
  text = favoring.text
  is_their_own = not text.is_blank() and Song.all.all(it => it.text != text)
  if not is_their_own or await may_replace_with(song) { favoring.replace_tune(song.text) }
}

fn may_replace_with(song: Song) -> Bool {
  question = "Replace your tune with {song.title}?"
  await dialog.confirm(question, accept: "Replace it", decline: "Keep mine", is_destructive: true)
}

view TuneField() {
  <label>
    "Your tune"
    <textarea
      aria-label="Your tune"
      rows="2"
      spellcheck="false"
      autocapitalize="off"
      placeholder="C E A G E C"
      value={favoring.text}
      on.focus={favoring.read_again()}
      on.input={favoring.retype(value)}
    ></textarea>
    <small>"Type letters, such as E, F# or Bb, or add an octave: C6."</small>
  </label>
  <div class="songs">
    "Or try"
    for song in Song.all {
      <button class="link" on.click={try_song(song)}>{song.title}</button>
    }
  </div>
}

fn describe(shift: Shift) -> Text {
  if shift == 0 { return "No shift" }
  direction = if shift > 0 { "Up" } else { "Down" }
  "{direction} {shift.abs().with_noun("semitone", "semitones")}"
}

view ShiftButtons() {
  <div class="shifter" role="group" aria-label="The tune's shift">
    <button class="small" disabled={favoring.shift == -max_shift} on.click={favoring.shift_by(-1)}>
      <Icon name={icons.arrow_down}/>"Lower"
    </button>
    <p class="shift" role="status">{describe(favoring.shift)}</p>
    <button class="link" disabled={favoring.shift == 0} on.click={favoring.set_shift(0)}>
      "As written"
    </button>
    <button class="small" disabled={favoring.shift == max_shift} on.click={favoring.shift_by(1)}>
      <Icon name={icons.arrow_up}/>"Higher"
    </button>
  </div>
}

// The tune as it was read, with a link between each two notes that hang side by side.
view LinkedNotes(melody: [Pitch]) {
  <div class="chips linked">
    for at, note in melody key at {
      <span
        class.missing={not design.current.has(note)}
        class.out-of-reach={not notes.is_in_reach(note)}
        class.joined={at > 0 and arranging.are_neighbors(design.order, melody[at - 1], note)}
        class.repeated={at > 0 and melody[at - 1] == note}
      >
        <Chip note={note}/>
      </span>
    }
  </div>
}

fn listed(pitches: [Pitch]) -> Text { pitches.map(notes.name).join(", ") }

view OutOfReach(pitches: [Pitch]) {
  if pitches.is_empty() { return }
  <p class="danger reach">"Out of reach: {listed(pitches)}. Tubes only go from G4 to G6."</p>
}

view MissingTubes(parsed: Tune) {
  missing = parsed.missing_from(design.order)

  if missing.is_empty() { return }
  <div class="row lacking">
    <p class="warning">"No tube sounds {missing.map(notes.name).join(" or ")}."</p>
    if parsed.completed(design.order) is some(order) {
      taken_down = design.order.filter(note => not order.has(note))
      <button class="small end" on.click={design.change(it => it.rehang(order))}>
        "Hang what's missing"
      </button>
      if not taken_down.is_empty() {
        <p>"Hanging what's missing takes down {listed(taken_down)}."</p>
      }
    } else if parsed.is_in_reach() {
      <p>"This tune needs more than the chime's {max_tubes} hooks."</p>
    }
  </div>
}

view Fitting(sheet: Sheet) {
  live fit = fitting.fit(sheet, favoring.shift, design.order)

  match @fit {
    :settled => {}
    :offer(shift) => <Offer shift={shift} moved={sheet.tune(shift, design.order)}/>
    :needs_octaves => <p>
      "To get a shift that brings this tune within reach and keeps its melody, put an octave on every note."
    </p>
    :unreachable => <p>"No shift brings this tune within reach."</p>
  }
}

view Offer(shift: Shift, moved: Tune) {
  missing = moved.missing_from(design.order)

  <div class="offer">
    <p>
      if shift == 0 {
        "The tune fits best " <strong>"as written"</strong> ". "
      } else {
        <strong>{describe(shift)}</strong> " fits best. "
      }
      if missing.is_empty() {
        "Every note would have a tube."
      } else {
        "It would leave {listed(missing)} without a tube."
      }
    </p>
    <button class="primary" on.click={favoring.set_shift(shift)}>"Move the tune"</button>
  </div>
}

fn listed_pairs(pairs: [SourPair]) -> Text {
  pairs.map(pair => "{notes.name(pair.lower)} and {notes.name(pair.upper)}").join("; ")
}

view Semitones() {
  live sour = arranging.sour_pairs(design.order)

  <label>
    <input
      type="checkbox"
      checked={favoring.keeps_apart}
      on.change={favoring.set_keeps_apart(checked)}
    />
    "Keep semitones apart"
  </label>
  if not favoring.keeps_apart { return }
  <p class="sour" class.warning={not @sour.is_empty()} role="status">
    match @sour.size {
      0 => "No sour pair hangs now."
      1 => "1 sour pair hangs now: {listed_pairs(@sour)}."
      else => "{@sour.size} sour pairs hang now: {listed_pairs(@sour)}."
    }
  </p>
}

view Advice(melody: [Pitch], step_count: Int) {
  live score = arranging.side_by_side(design.order, melody)
  live suggested = arranging.suggest(design.order, melody, keeps_apart: favoring.keeps_apart)

  <div class="row">
    <p class="score" role="status">
      <strong>"{@score} of {step_count}"</strong>
      " steps side by side"
    </p>
    <PlayButton melody={melody} name="your tune"/>
  </div>
  <Semitones/>
  if @suggested is some(order) {
    promised = arranging.side_by_side(order, melody)
    <div class="suggestion">
      <p>
        if promised == @score {
          "This order would keep it at "
        } else {
          "This order would make it "
        }
        <strong>"{promised} of {step_count}"</strong>
      </p>
      <div class="chips">
        for note in order { <Chip note={note}/> }
      </div>
      if favoring.keeps_apart { <SourPairsLeft order={order}/> }
      <button class="primary" on.click={design.change(it => it.rehang(order))}>
        "Hang them this way"
      </button>
    </div>
  } else {
    // With the box ticked, an order that was passed over may have more steps, or fewer sour pairs.
    <p class="success">
      if not favoring.keeps_apart {
        "No other order of these tubes does better."
      } else if not arranging.sour_pairs(design.order).is_empty() {
        "No other order of these tubes has fewer sour pairs and at least this score."
      } else {
        "No other order of these tubes has a higher score and no sour pair."
      }
    </p>
  }
}

view SourPairsLeft(order: [Note]) {
  left = arranging.sour_pairs_left(design.order, order)

  if left.kept.is_empty() and left.made.is_empty() { <p>"It would have no sour pair."</p> }
  if not left.kept.is_empty() {
    <p class="warning">"Still together: {listed_pairs(left.kept)}."</p>
  }
  if not left.made.is_empty() {
    <p class="warning">"Newly together: {listed_pairs(left.made)}."</p>
  }
}

// Shows whether the wind really does favor the tune, so that two orders can be compared.
view WindShare(steps: [Step]) {
  share = Share.of(recording.arrows, steps) else return

  <p class="muted share">
    "As they hang now, {share.percent().to_fixed(0)}% of the wind's steps have been steps of this tune ({share.in_tune.with_commas()} of {share.total.with_commas()})."
  </p>
}
