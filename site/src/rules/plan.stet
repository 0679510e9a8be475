// Which cradles a book needs for its run of openings.
import ./book { Angle, Book, Opening, Side, narrowest_angle }
import ./cradle { Cradle }
import ./resting { Fit, Support, Tolerance, fit, rest, support }
import ./spans { Span, fewest_places, none_has_fewer }

part specs/plan, proofs/plan

// A visitor can hardly see into a book that's open less than this.
const narrowest_readable_angle = 75

// What a book has to get through. The openings are in the order that they're shown, and may repeat.
pub data Run { book: Book, openings: List<Opening>, tolerance: Tolerance }
  where not openings.is_empty() and openings.all(it => it <= book.leaves)

// One opening of the run, and the cradle that holds it.
pub data Turn { opening: Opening, cradle: Cradle }

pub fn Turn.fit(self) -> Fit { fit(@cradle, @opening) }

pub type Plan {
  pub readonly angle: Angle,
  pub readonly tolerance: Tolerance,
  pub readonly turns: List<Turn>,
}
  // A plan's cradles differ only in where they're cut, so that's enough to tell them apart.
  claim every turn in @turns {
    turn.cradle.angle == @angle and identical(turn.cradle.book, @turns[0].cradle.book)
  }

fn Plan.support(self, turn: Turn) -> Support { support(turn.cradle, turn.opening, @tolerance) }

pub fn Plan.is_safe(self) -> Bool { @turns.all(turn => @support(turn) != :past_limit) }

pub fn Plan.lasts(self) -> Bool { @turns.all(turn => @support(turn) == :supported) }

// The different cradles, in the order that they're first needed.
pub fn Plan.cradles(self) -> List<Cradle> {
  claim result.map(cradle => cradle.cut_for).all_distinct(cut => cut)
  claim every cradle in result {
    any turn in @turns { identical(turn.cradle, cradle) }
  }

  claim every turn in @turns {
    any cradle in result { identical(turn.cradle, cradle) }
  }

  var cradles = List<Cradle>()
  for turn in @turns {
    if cradles.all(it => it.cut_for != turn.cradle.cut_for) { cradles.push(turn.cradle) }
  }

  cradles
}

// The best that one cradle can do, and as many as it takes to keep every gap within the tolerance.
pub data Choices { single: Plan, fitted: Plan }

// With no `angle`, each plan takes the widest one that keeps the book within its limit.
pub fn Run.choices(self, angle: Angle?) -> Choices {
  claim @is_planned_by(result.single) and @is_planned_by(result.fitted)
  claim @hangs_only_if_it_must(result.single)
  claim @has_fewest_cradles(result.fitted) or @has_more_for_the_limit(result.fitted)
  claim if angle is none {
    every turn in result.fitted.turns { turn.fit().is_within(@book.limit) }
  }

  claim result.single.cradles().size == 1
  claim if result.single.lasts() { identical(result.fitted, result.single) }
  claim if angle is some(chosen) {
    result.single.angle == chosen and result.fitted.angle == chosen
  }

  single = @single_plan(angle else @widest_safe_angle(it => @single_plan(it)))
  if single.lasts() { return Choices { single, fitted: single } }
  fitted = @fitted_plan(angle else @widest_safe_angle(it => @fitted_plan(it)))
  if angle is not none or fitted.is_safe() { return Choices { single, fitted } }
  Choices { single, fitted: @divided_plan() }
}

// A narrower book moves its joints less, so it may need only one cradle where a wide one needs two.
pub fn Run.widest_angle_for_one_cradle(self) -> Angle? {
  claim if result is some(angle) { @single_plan(angle).lasts() }

  @widest_angle(angle => angle >= narrowest_readable_angle and @single_plan(angle).lasts())
}

// If no angle is safe, the narrowest shows how near the book can get.
fn Run.widest_safe_angle(self, plan_at: fn(Angle) -> Plan) -> Angle {
  claim result <= @book.limit and (plan_at(result).is_safe() or result == narrowest_angle)
  claim every wider in result + 1..=@book.limit { not plan_at(wider).is_safe() }

  @widest_angle(angle => plan_at(angle).is_safe()) else narrowest_angle
}

fn Run.widest_angle(self, will_do: fn(Angle) -> Bool) -> Angle? {
  claim if result is some(found) { found <= @book.limit and will_do(found) }
  claim every angle in narrowest_angle..=@book.limit {
    if will_do(angle) { angle <= (result else 0) }
  }

  for angle in reverse narrowest_angle..=@book.limit {
    if will_do(angle) { return angle }
  }

  none
}

fn Run.single_plan(self, angle: Angle) -> Plan {
  claim @is_planned_by(result) and result.angle == angle
  claim result.cradles().size == 1
  claim @hangs_only_if_it_must(result)

  cradle = @best_cradle(angle, @openings)
  Plan { angle, tolerance: @tolerance, turns: @openings.map(opening => Turn { opening, cradle }) }
}

fn Run.fitted_plan(self, angle: Angle) -> Plan {
  claim @is_planned_by(result) and result.angle == angle
  claim @has_fewest_cradles(result)

  spans = @openings.map(opening => @cuts_that_hold(angle, opening))
  places = fewest_places(spans)
  proof places_are_fewest(self, angle, spans)
  groups = spans.map(
    span => places.first_where(place => span.has(place)) else panic("each span has a place")
  )

  // The places sort the openings into groups. Each is at the very end of a span, so a group's
  // cradle is cut afresh, for the middle of its openings.
  turns = List.filled_by(@openings.size, at => {
    Turn { opening: @openings[at], cradle: @cradle_of_group(angle, groups, groups[at]) }
  })

  plan = Plan { angle, tolerance: @tolerance, turns }
  proof one_cradle_per_group(plan, groups, places)
  plan
}

// When the angle can't be narrowed to make room for a droop, fewer openings must share each cradle.
fn Run.divided_plan(self) -> Plan {
  claim @is_planned_by(result) and result.angle == narrowest_angle
  claim @is_suited_by(result)

  var cuts = List<Opening>(), group = List<Opening>()
  for opening in @openings.sorted() {
    group.push(opening)
    cut = @best_cradle(narrowest_angle, group).cut_for
    if not cuts.is_empty() and group.all(it => @suits_when_narrowest(cut, it)) {
      cuts[cuts.size - 1] = cut
    } else {
      cuts.push(opening)
      group = [opening]
    }
  }

  turns = @openings.map(opening => {
    cut = cuts.first_where(it => @suits_when_narrowest(it, opening)) else panic("each has a group")
    Turn { opening, cradle: @cradle(narrowest_angle, cut) }
  })

  Plan { angle: narrowest_angle, tolerance: @tolerance, turns }
}

fn Run.suits_when_narrowest(self, cut: Opening, opening: Opening) -> Bool {
  support(@cradle(narrowest_angle, cut), opening, @tolerance) == :supported
}

// `groups` has a place for each opening of the run.
fn Run.cradle_of_group(self, angle: Angle, groups: [Opening], place: Opening) -> Cradle {
  require groups.size == @openings.size

  claim identical(result.book, @book) and result.angle == angle and result.cut_for <= @book.leaves
  claim if @gaps_are_orderly(angle)
      and place <= @book.leaves
      and (every i, opening in @openings { @holds(angle, groups[i], opening) }) {
    every i, opening in @openings {
      if groups[i] == place { @holds(angle, result.cut_for, opening) }
    }
  }

  var sharing = List<Opening>()
  for i, opening in @openings {
    invariant every it in sharing {
      any j in 0..i { groups[j] == place and @openings[j] == it }
    }

    invariant every j in 0..i {
      if groups[j] == place { sharing.has(@openings[j]) }
    }

    if groups[i] == place { sharing.push(opening) }
  }

  @best_cradle(angle, sharing)
}

// The cradle whose worst gap is least, which is where the first and last openings hang alike.
fn Run.best_cradle(self, angle: Angle, openings: [Opening]) -> Cradle {
  proved require every opening in openings { opening <= @book.leaves }

  claim identical(result.book, @book) and result.angle == angle
  claim result.cut_for <= @book.leaves

  // If any cradle holds all of these openings, this one does.
  claim every cut in 0..=@book.leaves {
    if @gaps_are_orderly(angle) and @holds_all(angle, cut, openings) {
      @holds_all(angle, result.cut_for, openings)
    }
  }

  (some(first), some(last)) = (openings.min(), openings.max()) else panic("a group isn't empty")
  early = furthest(first, last, cut => {
    cradle = @cradle(angle, cut)
    exact_gap(cradle, first) <= exact_gap(cradle, last)
  })

  (before, after) = (@cradle(angle, early), @cradle(angle, min(early + 1, last)))
  best = if exact_gap(before, last) <= exact_gap(after, first) { before } else { after }
  proof balanced_cut_holds(self, angle, openings, first, last, early, best.cut_for)
  best
}

fn exact_gap(cradle: Cradle, opening: Opening) -> F64 {
  Side.all.sum(side => rest(cradle, side, F64(opening)).gap)
}

fn Run.cradle(self, angle: Angle, cut_for: Opening) -> Cradle {
  Cradle { book: @book, angle, cut_for }
}

fn Run.cuts_that_hold(self, angle: Angle, opening: Opening) -> Span {
  require opening <= @book.leaves
  claim @is_span_of(angle, opening, result)

  span = span_around(opening, @book, cut => fit(@cradle(angle, cut), opening).gap <= @tolerance)
  proof search_finds_the_span(self, angle, opening, span)
  span
}

fn span_around(middle: Opening, book: Book, holds: fn(Opening) -> Bool) -> Span {
  Span { first: furthest(middle, 0, holds), last: furthest(middle, book.leaves, holds) }
}

// How far from `start` toward `end` a condition holds, if it holds at `start` and fails only once.
fn furthest(start: Opening, end: Opening, holds: fn(Opening) -> Bool) -> Opening {
  claim min(start, end) <= result <= max(start, end)
  claim result == start or holds(result)
  claim result == end or not holds(if start < end { result + 1 } else { result - 1 })

  if holds(end) { return end }
  var good = start, bad = end
  while (bad - good).abs() > 1 {
    invariant start <= good <= bad <= end or end <= bad <= good <= start
    invariant (good != bad or start == end) and (good == start or holds(good)) and not holds(bad)

    middle = (good + bad) / 2
    if holds(middle) { good = middle } else { bad = middle }
  }

  good
}
