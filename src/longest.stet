// Decides between names that overlap in a note.

// A place where a species' name appears, from byte `start` up to but not including byte `end`.
pub data Mention { start: Size, end: Size, species: Int } where start < end

// Returns the position of each mention that is longer than every other that overlaps it. Of two
// that are equally long, the one that's earlier in `found` wins.
pub fn keep_longest(found: [Mention], text_size: Size) -> List<Size> {
  require every mention in found { mention.end <= text_size }

  // Exactly the mentions that no overlapping one beats are kept, each of them once.
  claim every at in result { at < found.size }
  claim every at in 0..found.size { result.has(at) == is_unbeaten(found, at) }
  claim every i in 0..result.size {
    every j in 0..i { result[j] < result[i] }
  }

  // A shorter name inside a longer one isn't kept, and no part of the note is counted twice.
  claim every at in result {
    every other in found { not is_inside(found[at], other) }
  }

  claim every a in result {
    every b in result { a == b or not overlap(found[a], found[b]) }
  }

  winners = winner_of_each_byte(found, text_size)
  var kept = List<Size>()
  for at, mention in found {
    invariant every earlier in kept { earlier < at }

    wins_every_byte = every byte in mention.start..mention.end { winners[byte] == at }

    // Two mentions that overlap share the later one's first byte, and this one won there.
    prove every other in 0..found.size {
      if wins_every_byte and overlap(mention, found[other]) {
        covers(found[other], max(mention.start, found[other].start))
          and winners[max(mention.start, found[other].start)] == at
      }
    }

    if wins_every_byte { kept.push(at) }
  }

  kept
}

// Comparing mentions through the bytes that they cover avoids comparing every pair in a long note.
fn winner_of_each_byte(found: [Mention], text_size: Size) -> List<Size?> {
  require every mention in found { mention.end <= text_size }

  claim result.size == text_size
  claim every byte in 0..text_size { is_winner(found, found.size, byte, result[byte]) }

  var winners = List<Size?>.filled(text_size, none)
  for at, mention in found {
    // Each byte holds the best of the mentions so far that cover it.
    invariant every byte in 0..text_size { is_winner(found, at, byte, winners[byte]) }

    for byte in mention.start..mention.end {
      if winners[byte] is some(winner) and found[winner].size() >= mention.size() { continue }
      winners[byte] = at
    }
  }

  winners
}

fn Mention.size(self) -> Int { @end - @start }

spec fn overlap(a: Mention, b: Mention) -> Bool { a.start < b.end and b.start < a.end }

spec fn is_inside(inner: Mention, outer: Mention) -> Bool {
  outer.start <= inner.start
    and inner.end <= outer.end
    and (outer.start < inner.start or inner.end < outer.end)
}

spec fn beats(found: [Mention], a: Int, b: Int) -> Bool {
  size_of_a = found[a].end - found[a].start
  size_of_b = found[b].end - found[b].start
  size_of_a > size_of_b or (size_of_a == size_of_b and a < b)
}

spec fn is_unbeaten(found: [Mention], at: Int) -> Bool {
  every other in 0..found.size {
    not (overlap(found[at], found[other]) and beats(found, other, at))
  }
}

spec fn covers(mention: Mention, byte: Int) -> Bool { mention.start <= byte < mention.end }

// Whether `winner` is the best of the first `seen` mentions that cover the byte.
spec fn is_winner(found: [Mention], seen: Int, byte: Int, winner: Size?) -> Bool {
  best = winner else return every other in 0..seen { not covers(found[other], byte) }
  best < seen and covers(found[best], byte) and every other in 0..seen {
    not (covers(found[other], byte) and beats(found, other, best))
  }
}
