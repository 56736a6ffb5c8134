// Counts the spans that overlap another, among those on some lists. A span that's on several of the
// lists counts once. 100,000 spans may all overlap, so they're never compared in pairs: the count
// is how many have begun by the other's end, less how many have ended by its start.
import ./times { Span }

pub type Tally { by_start: Lineup, by_end: Lineup }

// Each list has positions in `spans`, of spans that have some length.
pub fn Tally.new(spans: [Span], lists: [List<Int>]) -> Tally {
  Tally {
    by_start: Lineup.new(spans.map(span => span.start), lists),
    by_end: Lineup.new(spans.map(span => span.end), lists),
  }
}

// Returns a count for each of `asked`, which have to have some length. `chosen` has the lists'
// positions. Joining those is most of the work, so ask about all that use the same ones at once.
pub fn Tally.overlaps(self, chosen: [Int], asked: [Span]) -> List<Int> {
  (starting, ending) = (@by_start.union(chosen), @by_end.union(chosen))
  asked.map(span => {
    begun = starting.count_before(@by_start.times.partition_point(start => start < span.end))
    ended = ending.count_before(@by_end.times.partition_point(end => end <= span.start))
    begun - ended
  })
}

const word_size = 64

// The spans in order of their starts or ends, and each list as bits for its places in that order.
// A list leaves out its empty words, since there may be more lists than spans.
type Lineup { times: List<Moment>, lists: List<List<Word>> }
data Word { index: Int, bits: u64 }

fn Lineup.new(times: [Moment], lists: [List<Int>]) -> Lineup {
  order = List.filled_by(times.size, at => at).sorted_by(at => times[at])
  var places = List.filled(times.size, 0)
  for place, at in order { places[at] = place }
  Lineup {
    times: order.map(at => times[at]),
    lists: lists.map(list => words_of(list.map(at => places[at]))),
  }
}

fn words_of(take places: List<Int>) -> List<Word> {
  places.sort()
  var words = List<Word>()
  for place in places {
    index = place / word_size
    if words.last()?.index != index { words.push(Word { index, bits: 0 }) }
    words[words.size - 1].bits |= bit_at(place)
  }

  words
}

fn bit_at(place: Int) -> u64 { u64(1) << (place % word_size) }

// The places that are on any of some lists, and how many of them come before each word.
type Union { words: List<u64>, counts: List<Int> }

fn Lineup.union(self, chosen: [Int]) -> Union {
  var words = List.filled(@times.size / word_size + 1, u64(0))
  for list in chosen {
    for word in @lists[list] { words[word.index] |= word.bits }
  }

  var counts = List.filled(words.size, 0), total = 0
  for index, bits in words {
    counts[index] = total
    total += bits.count_ones()
  }

  Union { words, counts }
}

fn Union.count_before(self, place: Int) -> Int {
  index = place / word_size
  @counts[index] + (@words[index] & (bit_at(place) - 1)).count_ones()
}
