# Porch Wind Chimes

Hang some tubes, fan a breeze through them, and learn which melodies their arrangement favors. The page synthesizes all of its sound. It's written in Stet, whose pages are experimental, and has been tried only in Chromium.

    stet run --watch    # serves it at http://127.0.0.1:8080, and needs Node 22.15 or later
    stet test           # with --scripts, it also listens to the built page in Chromium
    stet prove

## Using it

- **Fan it.** Turn the sound on, and sweep the pointer or a finger across the porch, or press Gust.
- **Hang tubes.** Pick a scale, a key and a metal, hang three to eight tubes, and drag them into order.
- **Cut and drill.** A tube's length sets its pitch, and its hanging point sets how long it rings. The cut list has the measurements.
- **Watch the arrows.** They count which note follows which, and the phrases that come back most are listed under them. Skip five minutes to fill them in quickly.
- **Favor a tune.** Type some notes, such as `C E A G`, and take the hanging order that's suggested. A sample song asks before it replaces your own tune.
- **Move the tune.** Lower and Higher shift it by a semitone, and the page offers the shift that fits your tubes best.
- **Keep semitones apart.** Tick the box by the score, and the suggested order parts the neighbors that sound sour together.

## Sour pairs

- A sour pair is two tubes that hang side by side and are exactly one semitone apart, so C5 and B5 aren't one.
- While "Keep semitones apart" is ticked, the suggestion is chosen from the orders that have at least as many of the tune's steps side by side as now. It has the fewest sour pairs, and then the most steps. Ticked or not, the first tube stays, and ties go to the order that moves the fewest tubes.
- Parting a sour pair never lowers the score. So on Hirajōshi in C, `D Eb` is offered an order that parts G5 from A♭5, and leaves D5 beside E♭5.
- It's suggested if it has fewer sour pairs than now, or as many and more steps. A tune with no steps gets no suggestion.
- While it's ticked, the panel names the sour pairs that hang now, even with no tune. It names a suggestion's too, as still together or newly together, since one sour pair may be traded for another.
- The box starts unticked, and is kept in the browser apart from the chime and the tune. Songs, edits and Undo leave it alone, and ticking it moves no tube.

## Keys and shifts

- Choosing a key moves every tube alike, by the smallest move that reaches the key and stays within G4 to G6, downward on a tie. A key that no such move reaches can't be chosen. The order, the metal and the hanging points stay, and it's one step to undo.
- Choosing a scale replaces the tubes without asking. It keeps the key, and hangs a fresh octave from the key's note between G4 and F♯5. The rack stocks the scale in that key.
- A tune can be shifted by up to 36 semitones either way, and its text never changes. A note with an octave is that pitch plus the shift. One without has its name shifted, and then finds its tube as if the shifted tune had been typed.
- A note outside G4 to G6 is out of reach. It's shown by its true name, it's silent in Play, and its steps count but are never side by side. "Hang what's missing" isn't offered while there is one.
- The best shift puts every note within reach, and leaves the fewest different notes without a tube. Ties go to whole octaves, zero included, then to the shift nearest zero, then upward. It's offered if the present shift has a note out of reach, or leaves more notes without a tube.
- If only some of a tune's notes have an octave, the best shift is chosen from those that move every note by just that many semitones from where it is with no shift. If the tune is out of reach, and only other shifts would bring it within, there's no offer, and the panel asks for an octave on every note.
- That limit is only on offers. Lower and Higher can still change such a tune's melody, and so can an offer for a tune with no octaves at all.
- The key is kept with the chime, and the shift with the tune. Those saved before there were keys open in C, with no shift. Emptying the text or taking a song returns the shift to zero. Other edits, changes to the chime and Undo leave it.

## The rules that it keeps

**A tube sounds only on a fresh collision.** The one other thing that can hit a tube is the mallet, which you see when you work on a tube or press Play.

- *Proved:* When two parts newly touch at 12 mm a second or more, each tube of the two is struck once, and the wind makes no other strikes. That pair is then silent until it has been more than 2 mm apart. Whenever a frame moves the chime, every pair is looked at.
- *Proved:* A new metal, length, hanging point or order keeps the chime's swing, its gaps and what was touching. With more or fewer tubes, it starts from rest. Otherwise each frame goes on from what was touching when it began.
- *Proved:* Only those strikes and the mallet ring a tube. Each strike rings once and in turn, except in skipped minutes. A ring sends the speaker one tone, which is that tube's, if the sound is on and the tube is hung.
- *Only tested:* That the parts swing and bounce sensibly, and that their gaps and speeds are measured rightly. That nothing starts the chime over between one frame and the next. That a tube's tone has the right pitch, and that the mallet plays only when it's asked to.

**A strike is heard when it happens, or not at all.** When the browser suspends the sound, as for a phone call, what's ringing is cut off, and strikes are recorded but not heard. The mallet waits up to two seconds for the sound to wake, and then strikes anyway. A tap that's still waiting is dropped if another click asks for the sound.

- *Only tested:* All of this, by listening to the built page while a script suspends its sound. No real phone has been tried.

**Arrow counts exactly match the recorded strikes.**

- *Proved:* Each of the wind's strikes goes into the record of the order that's hanging, once and in turn, even just after that order changed. Nothing else on the page adds to a record. Only the Clear button asks for one to be cleared, and it empties just the hanging order's.
- *Proved:* Whenever one note follows another in a record, an arrow counts just how often. The counts add up to one for each strike after the first.
- *Only tested:* That the map, the table and the download show the hanging order's record, and that a record outlasts changes to the chime. That no count on the map is under a tube or another count.

**A suggested order never puts fewer of the tune's consecutive notes side by side.** A step is a move from one note to a different one, and the score is how many of the tune's steps are side by side.

- *Proved:* A suggested order has the same tubes, and at least the same score, whether or not "Keep semitones apart" is ticked.
- *Proved:* With that box unticked, it has a higher score, and no order of those tubes beats it. If there's no suggestion, no order beats the current one. Semitones play no part, even in a tie.
- *Proved:* Any suggestion can be hung. Rehanging keeps the scale, the key, the metal and each tube's hanging point, and hangs a new tube from its sweet spot.

**While semitones are kept apart, a suggested order never has more sour pairs.**

- *Proved:* A suggestion has fewer sour pairs than now, or as many and a higher score. By that measure, it's the best of the orders that don't lower the score. If there's no suggestion, the current order is the best of them, or else the tune has no steps, which never gets one.
- *Proved:* The sour pairs that are found in an order are exactly its neighbors that are one semitone apart.
- *Only tested:* How ties go while the box is ticked, and which pairs are called still or newly together.

**A new key keeps the chime's shape, and a shift keeps the shape of a tune whose notes all have octaves.** A note with no octave may jump to another one, so on the starting chime, `C E G` lowered by one is B5 E♭5 F♯5.

- *Proved:* A change of key leaves any two tubes the same number of semitones apart, and keeps the order, the scale, the metal and the hanging points. It makes the smallest move that reaches the key within G4 to G6, downward on a tie, and changes nothing if there's none.
- *Proved:* A note with an octave is exactly that pitch plus the shift, on any tubes. One without is within reach, and has the shifted name. Setting a shift leaves the text alone.
- *Only tested:* When the shift returns to zero.

**An offered shift puts every note within reach, and keeps the melody if any note has an octave.**

- *Proved:* That rule. Keeping the melody means that every two notes are as far apart as with no shift.
- *Proved:* Of the shifts that "Keys and shifts" allows, none leaves fewer different notes without a tube, and ties go as it says. There's an offer exactly when one of them would do better than the present shift.
- *Proved:* A tune is found unreachable exactly when no shift brings it within reach. It's found to need octaves exactly when it's out of reach, and only shifts that can't be offered would bring it within.

**Each word that's typed is either read whole, or left out with a warning.**

- *Only tested:* That rule, on short words against a plain model, and on words that cross the 400th character.

**The rules on suggestions and shifts share two gaps,** which are only tested.

- *Reading the tune.* The proofs take its notes as given. They don't cover turning the text into notes, or which tube a note with no octave means. Nor do they show that a tune means the same notes after a suggestion is taken, or what's missing is hung.
- *The controls.* No proof says that the panels show those answers, or that the buttons and the box do what they say. Nor that the key, the shift and the box are saved, or that older saves open.

It's also proved that a chime has three to eight tubes, each with its own note, and that the mallet asks the speaker to wake before it sounds. Everything else is only tested, including the pitches, the ring times, the favorite phrases, that the names on the rack and in Hanging order are clear in windows from 320 pixels up, and that the wind tends to go from a tube to its neighbor. Only the test of suspensions listens to the audio itself.

No proof rules out a panic, and most say nothing of a call that has one. Those about the whole page assume that its vars and tasks behave as Stet's experimental model says. A saved chime is checked at run time, as it's read, and so is a scale's octave, as it's hung.

## What the brief left open

- Lengths go by semitones from G4 to G6, so a chime is always in tune.
- Each hanging order has its own record, which comes back with that order. A new metal or hanging point adds to the same record.
- A swing and a touch belong to the hook, so a tube that's rehung in mid swing takes over those of its new place.
- When two tubes collide, both sound and are recorded, the faster one first. The mallet's taps aren't recorded. Skipped minutes are recorded and not heard.
- The map numbers its most frequent arrows, where there's room clear of the tubes and the other numbers. Pick a tube, or open All counts, for the rest.
- The rack takes a second row when its names wouldn't fit on one, and Hanging order goes from four boxes a row to three on a narrow phone.
- The last tube hangs beside the first. A repeated note in a tune counts for no order.
- The wind's share counts each different step of the tune once, and the score counts a step each time the tune has it. So the share can fall when the score rises.
- A typed note with no octave means the lowest hung tube of that name, or else the one in the fifth octave. Of the tubes that the tune names with an octave, the fifth octave's counts as hung and the others don't. So `G G4` is two notes, both before and after what's missing is hung.
- Text that's only spaces counts as emptied, and the shift's buttons show once there's some text. An offer's shift counts from the tune as written, and not from the present shift.
- The field keeps all that's typed or pasted, but only the words that end within its first 400 characters are read. The panel says so whenever a word is left out. A character is a Unicode code point, so ♭ counts as one.
- A small b straight after a letter is a flat, so `gab` is G A♭, and `GAB` is three notes. A word is skipped, with a warning, if it has a small b straight after a flat, as in `Bbb`, or straight after an octave with no octave of its own, as in `E5b`. So `c5b4` is C5 B4.
- If the hooks run out, "Hang what's missing" takes down tubes that the tune doesn't use, the last first. It names them before it's pressed.
- The chime and the tune are kept in the browser. The records and Undo last until a reload, and Undo doesn't take back Clear.
- A tube is an ideal thin beam, and each metal's ring time and brightness are guesses, so a real chime will need trimming by ear. A tube's length doesn't change how long it rings. The picture spreads the tubes out to show the striker.

## The code

In site/src, rules/ has the physics and most of the claims, with no vars or views. state/ has what the page remembers, views/ draws it, and audio/ makes the sound. The claims that join them up are on `advance` in state/porch.stet, and at the top of app.stet. `stet prove --list-claims` lists them all. test/ has the script that suspends the sound and listens, which is in JavaScript because a page test can do neither.

It uses Stet's look, icons, tabs, dialog, sortable, data_table and undo. It leaves out toasts, since Undo is always on show; tooltips, since the hints are written out where a finger can get them too; and shortcuts, since there are too few commands to need them.
