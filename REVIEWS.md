# Reviews

## 2027-01-08, at cd0416f

**No bug found.**

### What I tried

All of it was on the running page, in Chromium. I tried no other browser and no real phone, and didn't listen.

- **The rules.** 220 random chimes, tunes and shifts, with the box ticked and not, against a brute-force model written from README.md. The notes, the score, the offer, the suggestion and the named sour pairs all matched. So did taking the suggestion, undoing it, and hanging what's missing.
- **The record.** Eight tubes in a fanned gale, changing metal as they swung. The 445 tones that were started matched the download in order, and the arrows and All counts matched them. Nothing sounded once the chime had settled.
- **Text.** Some 35 odd tunes, with words, chords, brackets, odd spaces and octaves 0 to 9. With 400 notes on eight tubes and the box ticked, a keystroke took about 80 ms.
- **Saved work.** A second tab's changes while the first was hidden, frozen or gone back to. Damaged saves, full storage, Undo and reloads.
- **The controls.** Dragging tubes, the sliders by mouse, key and touch, and typing in mid tune. Pressing a song twice, at seven window sizes, never lost a typed tune.

### For the owner to decide

Each of these follows from README.md, or isn't ruled out by it, but could hurt a user. The worst is first.

1. **A sour pair stays if parting it would cost a step.** This is README.md's open question. On Hirajōshi in C, type `C G D Eb Ab`, take the unticked suggestion, and then tick the box. D5 hangs beside E♭5, and there's no suggestion. Ticking first offers an order with no sour pair, and 3 of 4. The ticket's ranking would offer such an order both times, and SPEC.md forbids going from 4 of 4 to 3.
2. **A chime of your own is easily lost.** Choosing a scale replaces its tubes without asking, and only Undo brings them back. Undo is gone after a reload, and also once another tab changes the chime, even just its metal. A reload loses every record too.
3. **Moving a tune can change its melody, if some notes have no octave.** On the starting chime, `C E G` and Lower give B5 E♭5 F♯5, so its first step falls where it rose. `G4 G G4 G` has three steps, and is offered "Up 12 semitones fits best". Taking that gives G5 four times, with no step left.
4. **Some flats become an extra B, with no warning.** `E5b G` is read as E5 B5 G5, though `C5#` is skipped with a warning. `Bbb` is B♭5 B5, and `abc` is A♭5 C5.
5. **A long paste is cut with no warning, even in mid note.** Paste `C5 ` 132 times and then `G5 Eb5 A5`, all at once. The tune ends G5 E5.
6. **A tube's length doesn't change how long it rings.** In aluminum, G4 and C6 both ring for 12.0 s. SPEC.md's "length and hanging point determine its pitch and ring" can be read either way.

### What's called proved

README.md said that a typed note is proved to mean the same tube in any order. That's proved of one helper, and not of the reading of a whole tune. In a scratch copy, I had `Sheet.tune` look at only the first three tubes, and the claims in tune.stet and fitting.stet still passed. The committed code reads tunes rightly.

## 2027-01-08, a second review, at c18a46c

**One small bug.**

### The bug

**Strikes made while the browser has suspended the sound are all played at once, later, with no collision.**

- **Input.** Before the page loads, add a script that keeps hold of its `AudioContext`. On the starting chime, turn the sound on, and call that context's `suspend()`. Leave the Light breeze for 20 s, press Still, and wait 20 s for the chime to settle. Then click the porch without moving the pointer.
- **Right answer.** Silence. Nothing has collided for the click, and SPEC.md says "A tube sounds only on a fresh collision".
- **What it did.** The 15 old strikes sounded together, as a chord of all six tubes, while the count of strikes stayed the same. Its peak was 0.73 of full scale, where a mallet's tap is 0.37. The same click later was silent. After 30 s of Brisk on eight tubes, pressing Gust gave 0.92, which is louder than a fanned gale's 0.77.
- **How likely it is.** I suspended the sound by script, and didn't see Chromium do it unasked. It stands in for a phone call, which synthesizer.stet expects, and it needs the page to stay on show meanwhile.

### What I tried

I looked where the first review didn't. It was on the built page in Chromium, apart from the physics, which ran in scratch tests. I tried no other browser and no real phone, and measured the sound without listening to it.

- **The samples that reach the speaker.** All 25 notes, spread over the four metals, were within 3 cents of their pitches. At four hanging points, a copper C5 rang for the time that the bench gives, to within 0.2 s. Mute was silent. Neither a gale nor six minutes of Brisk clipped, and audio nodes didn't pile up.
- **Odd chimes.** On 72 chimes of three to eight tubes, out to the extremes of length, weight and hanging point, both breezes struck every tube. After a gale, each of 1,500 random chimes came to rest, with nothing jammed and no late strike.
- **A long record.** Twelve skipped hours made 241,806 strikes. The arrows, All counts, the favorite melodies, the latest strikes and the wind's share all matched the download. A frame's work took about 3 ms, and the heap was 6 MB. I also rehung and cleared in mid skip, and cleared while a favorite played.
- **The workshop.** All 84 scales and keys hung and stocked the right tubes. The cut list's pitches, lengths and holes matched the beam formula, for every note in every metal.
- **The controls.** Moving and cutting tubes by keyboard, Undo in mid move, double clicks, composed input, Ctrl+Z in the tune, and storage that's blocked altogether. At nine window sizes from 320×568 to 2560×1440, no control was covered.

### For the owner to decide

1. **Taking a song's suggestion can lower the wind's share of it.** On the starting chime in the Light breeze, take Amazing Grace, hang what's missing, and skip two hours before and after "Hang them this way". The score goes from 5 to 12 of 14, but "steps of this tune" goes from 22% to 20%. Westminster goes from 6 to 10 of 13, and from 30% to 29%. SPEC.md's rule holds, but the page seems to say that its advice didn't work. The score counts a step each time the tune has it, and the share counts it once. In Brisk both shares rise, by 2 or 3 points.
2. **A crowded rack is hard to read.** Choose Major in C, and cut the tubes to A♭4 B♭4 C♯5 E♭5 F♯5 A♭5 C♯6 E♭6. The rack then has 23 tubes, whose names run into each other in a window 320 or 1,100 pixels wide.
