# Porch Wind Chimes

Hang some tubes, fan a breeze through them, and learn which melodies their arrangement favors. The page synthesizes all of its sound. It's written in Stet, whose pages are experimental, and has been tried only in Chromium.

    stet run --watch    # serves it at http://127.0.0.1:8080, and needs Node 22.15 or later
    stet test
    stet prove

## Using it

- **Fan it.** Turn the sound on, and sweep the pointer or a finger across the porch, or press Gust.
- **Hang tubes.** Pick a scale and a metal, hang three to eight tubes, and drag them into order.
- **Cut and drill.** A tube's length sets its pitch, and its hanging point sets how long it rings. The cut list has the measurements.
- **Watch the arrows.** They count which note follows which, and the phrases that come back most are listed under them. Skip five minutes to fill them in quickly.
- **Favor a tune.** Type some notes, such as `C E A G`, and take the hanging order that's suggested.

## The rules that it keeps

**A tube sounds only on a fresh collision.** It's proved that a pair of parts sounds just when they newly touch fast enough to hear, and then can't sound again until they've been more than 2 mm apart. The physics that measures those gaps, and the path from there to the speaker, are only tested. The one other thing that can hit a tube is the mallet, which you see when you work on a tube or press Play.

**Arrow counts exactly match the recorded strikes.** It's proved that each pair of notes that sounded in turn has an arrow with just that count, and that the counts add up to one for each strike after the first. That the page records what the wind plays, and draws those arrows, is only tested, against the tones that reach the speaker.

**A suggested order never puts fewer of the tune's consecutive notes side by side.** This is checked on every call: the search's answer is offered only if it beats the current order. It's proved that an offered order has strictly more, and the same tubes. That it's the best of all orders is only tested, against a plain search, and so are reading the tune and hanging the order.

It's also proved that a chime has three to eight tubes, each with its own note. Everything else is only tested, including the pitches, the ring times, the favorite phrases, and that the wind tends to go from a tube to its neighbor. No test listens to the audio itself.

## What the brief left open

- Lengths go by semitones from G4 to G6, so a chime is always in tune. Every scale starts on C, and choosing one hangs a fresh octave of it.
- Each hanging order has its own record, which comes back with that order. A new metal or hanging point adds to the same record.
- When two tubes collide, both sound and are recorded, the faster one first. The mallet's taps aren't recorded. Skipped minutes are recorded and not heard.
- The last tube hangs beside the first. A repeated note in a tune counts for no order.
- A typed note with no octave, or with one that's out of range, means the lowest hung tube of that name.
- The chime and the tune are kept in the browser. The records and Undo last until a reload.
- A tube is an ideal thin beam, and each metal's ring time and brightness are guesses, so a real chime will need trimming by ear. The picture spreads the tubes out to show the striker.

## The code

In site/src, rules/ has the physics and the claims, with no vars or views. state/ has what the page remembers, views/ draws it, and audio/ makes the sound.

It uses Stet's look, icons, tabs, dialog, sortable, data_table and undo. It leaves out toasts, since Undo is always on show; tooltips, since the hints are written out where a finger can get them too; and shortcuts, since there are too few commands to need them.
