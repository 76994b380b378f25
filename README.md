# Porch Wind Chimes

This page is for someone who's dreaming up a wind chime. You hang some tubes, fan a breeze through them, and see which notes tend to follow which. If you type a tune, the page suggests a hanging order that favors it. It synthesizes all of its sound.

## Try it

The page is written in Stet, whose pages are experimental, and it has been tried only in Chromium. With Stet and Node 22.15 or later, run this and open http://127.0.0.1:8080.

    stet run --watch

Press "Turn sound on". Then sweep the pointer or a finger across the porch, or press Gust. Arrows on the map count which note follows which.

The wind tends to go from a tube to its neighbor, so a chime favors a tune whose notes hang side by side. A *step* is a move from one note of a tune to a different one. The *score* is how many of the tune's steps are between neighbors.

1. Begin with the starting chime, C5 D5 E5 G5 A5 C6, and press Still.
2. Under "Favor a tune", type `C E A G`. The score is 1 of 3, since only A5 and G5 hang side by side.
3. The page suggests C5 D5 C6 G5 A5 E5, which would make it 3 of 3.
4. Press "Hang them this way". The tubes hang in that order, the score is 3 of 3, and the page says that no other order does better.

## What's proved, and what's only tested

These three promises are proved, and so is each rule below that's marked *Proved*.

- The wind sounds a tube only on a fresh collision, so a resting contact never chatters.
- The arrows' counts exactly match the recorded strikes.
- A suggested order has the same tubes, and never lowers the score.

Everything else is only tested. These are the gaps that matter most.

- **Reading the tune.** The proofs take its notes as given. They don't cover turning text into notes, or which tube a note with no octave means. Nor do they show that a tune means the same after a suggestion is taken, or what's missing is hung.
- **The screen and the saves.** No proof says that the page shows the proved answers, that its controls do what they say, or that saves open again.
- **The physics.** Only tests show that the parts swing and bounce sensibly, that their gaps and speeds are measured rightly, and that nothing starts the chime over between frames.
- **The sound.** Only tests check the pitches and ring times, and that the mallet plays only when it's asked to. One test listens to the audio itself, while a script suspends it. No real phone has been tried.

No proof rules out a panic, and most say nothing of a call that has one. Those about the whole page assume that its vars and tasks behave as Stet's experimental model says. A saved chime is checked at run time as it's read, and so is a scale's octave as it's hung.

## The rules

### Tubes, scales and keys

- *Proved:* A chime has three to eight tubes, each with its own note.
- Under "Hang tubes", you pick a scale, a key and a metal, and drag the tubes into order. The order is a circle, so the last tube hangs beside the first.
- Under "Cut and drill", a tube's length sets its pitch. Lengths go by semitones from G4 to G6, so a chime is always in tune. The hanging point sets how long a tube rings, and the length doesn't.
- The cut list has the measurements. A tube is taken to be an ideal thin beam, and each metal's ring time and brightness are guesses, so a real chime will need trimming by ear. The picture spreads the tubes out to show the striker.
- Choosing a scale replaces the tubes without asking. It keeps the key, and hangs a fresh octave from the key's note between G4 and F♯5. The rack stocks the scale in that key.
- *Proved:* A new key moves every tube alike, by the smallest move that reaches the key within G4 to G6, downward on a tie. It keeps the order, the scale, the metal and the hanging points. If there's no such move, nothing changes.
- A key that no move reaches can't be chosen, and one Undo takes back a change of key.
- *Proved:* Rehanging keeps the scale, the key, the metal and each tube's hanging point. A new tube hangs from its sweet spot.
- The names on the rack and in Hanging order are clear in windows from 320 pixels up. The rack takes a second row if it needs one, and Hanging order goes from four boxes a row to three on a narrow phone.

### Strikes and sound

A *strike* is a blow that the wind gives a tube. The one other thing that can hit a tube is the *mallet*, which you see when you work on a tube or press Play.

- *Proved:* When two parts newly touch at 12 mm a second or more, each tube of the two is struck once, the faster one first. The wind makes no other strikes. That pair is then silent until it has been more than 2 mm apart. Whenever a frame moves the chime, every pair is looked at.
- *Proved:* A new metal, length, hanging point or order keeps the swing, the gaps and what was touching. Those belong to the hook, whichever tube is on it. With more or fewer tubes, the chime starts from rest. Otherwise each frame goes on from what was touching when it began.
- *Proved:* Only strikes and the mallet ring a tube. Each strike rings once and in turn, except in skipped minutes, which are silent. A ring sends the speaker one tone, which is that tube's, if the sound is on and the tube is hung.
- *Proved:* A tap rings only the tube that it's given, by mallet. The mallet asks the speaker to wake before it sounds.
- A tube is heard when it's hit, or not at all. When the browser suspends the sound, as for a phone call, what's ringing is cut off, and strikes are recorded but not heard.
- The mallet waits up to two seconds for the sound to wake, and then goes ahead unheard. A tap that's still waiting is dropped if another click, or a melody that's playing, asks for the sound. While the sound is muted, the mallet doesn't wait or turn it on.

### Records and arrows

- Each hanging order has its own record, which comes back with that order. A new metal or hanging point adds to the same record.
- *Proved:* Each strike goes into the record of the order that's hanging, once and in turn, even just after that order changed. Nothing else adds to a record, not even the mallet. Only the Clear button asks for one to be cleared, and it empties just the hanging order's.
- *Proved:* Whenever one note follows another in a record, an arrow counts just how often. The counts add up to one for each strike after the first.
- The map, All counts and the download show the hanging order's record, and the phrases that come back most are listed under the map. "Skip 5 minutes" fills the record in quickly.
- The map numbers its most frequent arrows, where there's room clear of the tubes and the other numbers. Pick a tube, or open All counts, for the rest.

### Typing a tune

- A note is a letter from A to G, in either case. One sharp (`#` or `♯`) or flat (`b` or `♭`) may follow it, and then an octave from 0 to 9, as in `Eb5`. Notes may run together in a word, as in `EDC`.
- Words are separated by spaces, no-break spaces, tabs, new lines and these marks: `,` `.` `;` `|` `/` `-` `–` `→`. So `C;E/G–A` is four notes.
- Each word is either read whole, or left out with a warning. A colon separates nothing, so `C:E G` is G alone, and the warning names `C:E`.
- A small b straight after a letter is a flat, so `gab` is G A♭, and `GAB` is three notes. A word is left out if it has a small b straight after a flat, as in `Bbb`, or straight after an octave with no octave of its own, as in `E5b`. So `c5b4` is C5 B4.
- The field keeps all that's typed or pasted, but only the words that end within its first 400 characters are read. A character is a Unicode code point, so ♭ counts as one.
- A note with no octave means the lowest hung tube of that name, or else the one in the fifth octave. Of the tubes that the tune names with an octave, the fifth octave's counts as hung and the others don't. So `G G4` is two notes, both before and after what's missing is hung.
- A note outside G4 to G6 is *out of reach*. It's shown by its true name, and it's silent in Play. Its steps count, but are never side by side.
- "Hang what's missing" adds the tubes that the tune lacks, and isn't offered while a note is out of reach. If the hooks run out, it takes down tubes that the tune doesn't use, the last first, and it names them before it's pressed.
- A sample song asks before it replaces your own tune.

### Shifting a tune

- Once there's some text, Lower and Higher *shift* the tune by a semitone, up to 36 either way. The page also *offers* the shift that fits your tubes best, counting from the tune as written.
- *Proved:* Setting a shift leaves the text alone. A note with an octave is exactly that pitch plus the shift, on any tubes, so a tune of such notes keeps its shape. A note without one is within reach, and has the shifted name.
- A note with no octave finds its tube as if the shifted tune had been typed, so it may jump an octave. Lower and Higher can then change the melody, and so can an offer for a tune with no octaves at all. On the starting chime, `C E G` lowered by one is B5 E♭5 F♯5.
- The shift returns to zero when you take a song, or leave the text empty or only spaces. Other edits, changes to the chime and Undo leave it.
- *Proved:* A shift may be offered only if it puts every note within reach. If any note has an octave, it also has to move every note by just that many semitones from where it is with no shift, which keeps the melody.
- *Proved:* Of those shifts, the best leaves the fewest different notes without a tube. Ties go to whole octaves, zero included, then to the shift nearest zero, then upward. It's offered exactly when the present shift has a note out of reach, or leaves more notes without a tube.
- *Proved:* A tune is found unreachable exactly when no shift brings it within reach. It's found to need octaves exactly when it's out of reach, and only shifts that can't be offered would bring it within.
- When a tune needs octaves, the panel asks for one on every note.

### Suggested orders

A *sour pair* is two tubes that hang side by side and are exactly one semitone apart, so C5 and B5 aren't one. Tick "Keep semitones apart", by the score, to have the suggestion part them.

- *Proved:* Any suggestion can be hung, and a tune with no steps gets none.
- *Proved:* With the box unticked, the suggestion has the highest score of any order, and is made exactly when that's higher than now. Semitones play no part, even in a tie.
- *Proved:* With the box ticked, the suggestion is chosen from the orders that don't lower the score. It has the fewest sour pairs, and then the highest score. For a tune with steps, it's made exactly when it beats the current order by that measure, so it never has more sour pairs.
- So on Hirajōshi in C, with the box ticked, `D Eb` is offered an order that parts G5 from A♭5, and leaves D5 beside E♭5.
- In any suggestion the first tube stays, and ties go to the order that moves the fewest tubes.
- *Proved:* The sour pairs that are found in an order are exactly its neighbors that are one semitone apart.
- While the box is ticked, the panel names the sour pairs that hang now, even with no tune. It names a suggestion's too, as still together or newly together, since one may be traded for another. Ticking it moves no tube.
- The *wind's share* is the part of the record's moves from note to note that were steps of the tune, in its own direction. It counts each different step once, while the score counts a step each time the tune has it. So the share can fall when the score rises.

### What's saved

- The browser keeps three things, each by itself: the chime with its key, the tune with its shift, and "Keep semitones apart". That box starts unticked, and songs, edits and Undo leave it alone.
- A chime that was saved without a key opens in C, and a tune that was saved without a shift has none. A save that can't be read opens as the starting chime, an empty tune or an unticked box.
- The records and Undo last until a reload, and Undo doesn't take back Clear.

## The code

    stet test     # With --scripts, it also listens to the built page in Chromium.
    stet prove    # With --list-claims, it lists all that's proved.

The program is in site/src, and each file's tests are beside it, with what they share in helpers.tests.

- **rules/** has the physics and most of the claims, with no vars or views. For a tune, sheet.stet reads the text, tune.stet matches its notes to tubes, fitting.stet finds the best shift, and arranging.stet finds the best order. The spec functions for that search are in rules/specs/, and its lemmas are in rules/proofs/. share.stet has the wind's share, and songs.stet has the sample songs.
- **state/** has what the page remembers. design.stet saves the chime, and favoring.stet saves the tune and the box. porch.stet moves the chime, recording.stet keeps its strikes, sound.stet wakes the speaker and rings the tubes, and mallet.stet taps and plays.
- **views/** draws the page. The "Favor a tune" panel is in views/tune/, where panel.stet puts its parts together.
- **audio/** makes the sound.

The claims that join these up are on `advance` in state/porch.stet, and at the top of app.stet. The script that suspends the sound and listens is in test/, at the project's top. It's in JavaScript because a page test can do neither.

The page uses Stet's look, icons, tabs, dialog, sortable, data_table and undo. It leaves out toasts, since Undo is always on show; tooltips, since the hints are written out where a finger can get them too; and shortcuts, since there are too few commands to need them.
