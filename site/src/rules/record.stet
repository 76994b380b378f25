// The strikes that one arrangement has played, and the arrows that count which follows which.
import ./notes { Note }

// `to` came straight after `from`, `count` times.
pub data Arrow { from: Note, to: Note, count: Int }

// A run of notes that the wind has played `count` times.
pub data Phrase { key melody: List<Note>, count: Int }

const phrase_length = 4

// The counts are kept as the strikes come, since a record can grow for hours.
pub type Record {
  pub readonly strikes: List<Note>,
  counts: Map<(Note, Note), Int>,
  phrases: Map<List<Note>, Int>,
}
  claim every from: Note {
    every to: Note {
      (@counts.get((from, to)) else 0) == times_followed(@strikes, from, to)
    }
  }
  claim every _, count in @counts { count > 0 }
  claim @counts.values().sum() == max(@strikes.size - 1, 0)

spec fn times_followed(strikes: [Note], from: Note, to: Note) -> Int {
  if strikes.size < 2 { return 0 }
  last = strikes.size - 1
  times_followed(strikes[..last], from, to)
    + (if strikes[last - 1] == from and strikes[last] == to { 1 } else { 0 })
}

pub fn Record.new() -> Record {
  claim result.strikes.is_empty()

  Record { strikes: [], counts: Map(), phrases: Map() }
}

pub fn Record.add(edit self, note: Note) {
  claim @strikes == old @strikes + [note]

  if @strikes.last() is some(previous) { @counts.get_or_insert((previous, note), 0) += 1 }
  @strikes.push(note)
  if @strikes.size >= phrase_length {
    @phrases.get_or_insert(@strikes[@strikes.size - phrase_length..], 0) += 1
  }
}

// One arrow for each pair of notes that has sounded in turn, with the most frequent first.
pub fn Record.arrows(self) -> List<Arrow> {
  claim every arrow in result {
    arrow.count > 0 and arrow.count == times_followed(@strikes, arrow.from, arrow.to)
  }

  claim every from: Note {
    every to: Note {
      if times_followed(@strikes, from, to) > 0 {
        any arrow in result { arrow.from == from and arrow.to == to }
      }
    }
  }

  // No strike is lost or counted twice, since each but the first ends just one arrow.
  claim result.sum(arrow => arrow.count) == max(@strikes.size - 1, 0)

  var found = List<Arrow>()
  for (from, to), count in @counts { found.push(Arrow { from, to, count }) }
  found.sort_by(arrow => -arrow.count)
  found
}

// The three phrases that have come back most often. Of two that tie, the earlier wins.
pub fn Record.favorites(self) -> List<Phrase> {
  var found = List<Phrase>()
  for melody, count in @phrases {
    if count > 1 { found.push(Phrase { melody, count }) }
  }

  found.sort_by(phrase => -phrase.count)
  found.truncate(min(found.size, 3))
  found
}
