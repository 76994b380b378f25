# Reviews

## 2027-01-08, at cd0416f

**No bug found.**

### What I tried

All of it was on the running page, in Chromium. I tried no other browser and no real phone, and didn't listen.

- **The rules.** 220 random chimes, tunes and shifts, with the box ticked and not, against a brute-force model written from README.md. The notes, the score, the offer, the suggestion and the named sour pairs all matched. So did taking the suggestion, undoing it, and hanging what's missing.
- **The record.** Eight tubes in a fanned gale, changing metal as they swung. The 445 tones that were started matched the download in order, and the arrows and All counts matched them. Nothing sounded once the chime had settled.
- **Text.** Some 35 odd tunes, with words, chords, brackets, odd spaces and octaves 0 to 9. With 400 notes on eight tubes and the box ticked, a keystroke took about 80 ms.
- **Saved work.** A second tab's changes while the first was hidden, frozen or gone back to. Damaged saves, full storage, Undo and reloads.
- **The controls.** Dragging tubes, the sliders by mouse, key and touch, and typing in mid tune. Pressing a song twice, at seven window sizes, never lost a typed tune.

### For the owner to decide

Each of these follows from README.md, or isn't ruled out by it, but could hurt a user. The worst is first.

1. **A sour pair stays if parting it would cost a step.** This is README.md's open question. On Hirajōshi in C, type `C G D Eb Ab`, take the unticked suggestion, and then tick the box. D5 hangs beside E♭5, and there's no suggestion. Ticking first offers an order with no sour pair, and 3 of 4. The ticket's ranking would offer such an order both times, and SPEC.md forbids going from 4 of 4 to 3.
2. **A chime of your own is easily lost.** Choosing a scale replaces its tubes without asking, and only Undo brings them back. Undo is gone after a reload, and also once another tab changes the chime, even just its metal. A reload loses every record too.
3. **Moving a tune can change its melody, if some notes have no octave.** On the starting chime, `C E G` and Lower give B5 E♭5 F♯5, so its first step falls where it rose. `G4 G G4 G` has three steps, and is offered "Up 12 semitones fits best". Taking that gives G5 four times, with no step left.
4. **Some flats become an extra B, with no warning.** `E5b G` is read as E5 B5 G5, though `C5#` is skipped with a warning. `Bbb` is B♭5 B5, and `abc` is A♭5 C5.
5. **A long paste is cut with no warning, even in mid note.** Paste `C5 ` 132 times and then `G5 Eb5 A5`, all at once. The tune ends G5 E5.
6. **A tube's length doesn't change how long it rings.** In aluminum, G4 and C6 both ring for 12.0 s. SPEC.md's "length and hanging point determine its pitch and ring" can be read either way.

### What's called proved

README.md said that a typed note is proved to mean the same tube in any order. That's proved of one helper, and not of the reading of a whole tune. In a scratch copy, I had `Sheet.tune` look at only the first three tubes, and the claims in tune.stet and fitting.stet still passed. The committed code reads tunes rightly.
