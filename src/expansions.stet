// Remembers each series' occurrences from one round of a search to the next, since widening the
// search for one person leaves most series' spans as they were.
import ./series { Occurrence, Series, has_what_is_due }
import ./times { Span }

// The latest expansion of some of a calendar's series, by their positions in it.
pub type Expansions { kept: Map<Int, Expansion> = Map() }
data Expansion { span: Span, occurrences: List<Occurrence> }

pub fn Expansions.new() -> Expansions { Expansions {} }

// Whether all that's kept is what expanding these series again would give.
pub spec fn Expansions.agree_with(self, all: [Series]) -> Bool {
  every at, kept in @kept {
    0 <= at < all.size
      and kept.occurrences == all[at].occurrences(kept.span)
      and is_expansion(kept.occurrences, all[at], kept.span)
  }
}

pub spec fn is_expansion(items: [Occurrence], series: Series, span: Span) -> Bool {
  has_what_is_due(items, series, span) and every item in items {
    series.holds(item) and items.count(other => other.original == item.original) == 1
  }
}

// Returns the occurrences in the span of the series at this position.
pub fn Expansions.expand(edit self, all: [Series], at: Int, span: Span) -> List<Occurrence> {
  proved require 0 <= at < all.size, @agree_with(all)
  claim @agree_with(all) and result == all[at].occurrences(span)
  claim is_expansion(result, all[at], span)

  if @kept.get(at) is some(kept) and kept.span == span { return kept.occurrences }
  occurrences = all[at].occurrences(span)

  // A series that's everyone's is widened for anybody's event, so a copy would seldom be used.
  if all[at].master?.details.people is some(:only(_)) {
    @kept[at] = Expansion { span, occurrences }
  }

  occurrences
}
