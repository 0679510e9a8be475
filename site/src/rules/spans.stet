// Each opening is supported by the cradles that are cut for a span of places around it. So choosing
// the fewest cradles comes down to choosing the fewest places that leave no span empty.
import ./book { Opening }

pub data Span { first: Opening, last: Opening } where first <= last

pub fn Span.has(self, place: Opening) -> Bool { @first <= place <= @last }

pub spec fn fills_all(places: [Opening], spans: [Span]) -> Bool {
  every span in spans {
    any place in places { span.has(place) }
  }
}

// Each place ends a span that starts after the place before it, so no two of those spans overlap.
pub spec fn each_is_needed(places: [Opening], spans: [Span]) -> Bool {
  every i in 0..places.size {
    any span in spans {
      span.last == places[i] and (i == 0 or span.first > places[i - 1])
    }
  }
}

pub fn fewest_places(spans: [Span]) -> List<Opening> {
  claim fills_all(result, spans)
  claim each_is_needed(result, spans)

  var places = List<Opening>()
  by_end = spans.sorted_by(span => span.last)
  for at, span in by_end {
    invariant fills_all(places, by_end[..at]) and each_is_needed(places, spans)
    invariant every place in places {
      every later in by_end[at..] { place <= later.last }
    }

    if places.is_empty() or span.first > places[places.size - 1] { places.push(span.last) }
  }

  places
}

// No other choice of places does the job with fewer.
pub proof fn none_has_fewer(spans: [Span], rival: [Opening]) {
  require fills_all(rival, spans)
  claim rival.size >= fewest_places(spans).size

  places = fewest_places(spans)
  if not places.is_empty() { rival_keeps_pace(spans, places, rival, places.size - 1) }
}

// The spans that the places end don't overlap, so a rival needs one more place for each of them.
proof fn rival_keeps_pace(spans: [Span], places: [Opening], rival: [Opening], at: Int) {
  require fills_all(rival, spans), each_is_needed(places, spans), 0 <= at < places.size
  claim count_up_to(rival, places[at]) > at

  if at > 0 { rival_keeps_pace(spans, places, rival, at - 1) }
}

spec fn count_up_to(places: [Opening], limit: Int) -> Int { places.count(place => place <= limit) }
