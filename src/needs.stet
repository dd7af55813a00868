// Expands a cut's nested sequences, to find the frames of each shot that the film needs.
part proofs/needs

import ./cut { Clip, Cut, Name, Nested, Shot, Source }
import ./frames { Frame, Frames, Span }
import ./playback {
  SourceFrame, Trail, film_needs, is_trail, is_used, leads_to, plays, reel_needs, reel_overflows,
  reel_uses,
}
import ./timing { Count }

// One place where a shot is used. `span` has the frames that play there, and the spares, as far
// as the plate has them.
pub data Need { shot: Shot, reel: Text, span: Span }

// A reel's spares would go past the last frame number.
pub data TooFast { reel: Text }

pub TooFast is Shown {
  fn text(self) -> LogLine {
    "the spares for a clip in {@reel} go past the last frame number"
  }
}

// The part of a source that a reel plays. `reach` is how many more of its frames it would take to
// lengthen it by the spares, which depends on the speed of every clip that it's inside.
data Use { source: Source, span: Span, reach: Count }

const whole_reel = Span { first: -2_147_483_648, last: 2_147_483_647 }

// Whether `frame` of a source shows `shot_frame` of a shot, through at most `depth` sequences.
pub spec fn shows(
  film: Cut,
  source: Source,
  frame: Int,
  shot: Shot,
  shot_frame: Int,
  depth: Int,
) -> Bool {
  match source {
    :shot(found) => found == shot and frame == shot_frame
    :footage => false
    :sequence(nested) => depth > 0
      and film.sequences.has(nested.id)
      and any clip in film.sequences[nested.id] {
        clip.timing.is_playing(frame)
          and shows(film, clip.source, clip.timing.shown_at(frame), shot, shot_frame, depth - 1)
      }
  }
}

pub spec fn has_frame_and_spares(needs: [Need], shot: Shot, frame: Int, spares: Int) -> Bool {
  any need in needs {
    need.shot == shot and need.span.has(frame) and every spare in frame - spares..=frame + spares {
      if shot.plate_has(spare) { need.span.has(spare) }
    }
  }
}

// Whether every frame that the reel shows of any shot is needed, with the spares that its plate
// has.
pub spec fn misses_nothing(needs: [Need], film: Cut, reel: Name, spares: Int) -> Bool {
  every frame: Frame, shot: Shot, shot_frame: Int, depth: Int {
    if shows(film, :sequence(Nested { id: reel }), frame, shot, shot_frame, depth) {
      has_frame_and_spares(needs, shot, shot_frame, spares)
    }
  }
}

pub spec fn has_frame(needs: [Need], shot: Shot, frame: Int) -> Bool {
  any need in needs { need.shot == shot and need.span.has(frame) }
}

pub spec fn is_in_reel(needs: [Need], reel: Name, id: Name) -> Bool {
  any need in needs { need.reel == reel and need.shot.id == id }
}

pub fn find(film: Cut, spares: Count) -> List<Need> {
  // It finds every frame that the film needs, and no other.
  claim if succeeds {
    every shot: Shot, frame: Int {
      has_frame(result, shot, frame) == film_needs(film, spares, shot, frame)
    }
  }

  // Whatever `film_needs` says, nothing that's on screen is left out.
  claim if succeeds {
    every reel in film.reels { misses_nothing(result, film, reel, spares) }
  }

  // Nor is a frame needed that was never shot.
  claim if succeeds {
    every shot: Shot, frame: Int {
      if has_frame(result, shot, frame) { shot.plate_has(frame) }
    }
  }

  // Each shot is found in just the reels that use it.
  claim if succeeds {
    every reel: Name, id: Name {
      is_in_reel(result, reel, id) == reel_uses(film, reel, spares, id)
    }
  }

  claim if fails {
    any reel in film.reels { reel_overflows(film, reel, spares) }
  }

  var needs = List<Need>()
  for at, reel in film.reels {
    invariant every done in film.reels[..at] { misses_nothing(needs, film, done, spares) }
    invariant every shot: Shot, frame: Int {
      has_frame(needs, shot, frame)
        == any done in film.reels[..at] { reel_needs(film, done, spares, shot, frame) }
    }

    invariant every done: Name, id: Name {
      is_in_reel(needs, done, id)
        == (film.reels[..at].has(done) and reel_uses(film, done, spares, id))
    }

    needs.append(find_in_reel(film, reel, spares))
  }

  needs
}

fn find_in_reel(film: Cut, reel: Name, spares: Count) -> List<Need> {
  claim if succeeds {
    every shot: Shot, frame: Int {
      has_frame(result, shot, frame) == reel_needs(film, reel, spares, shot, frame)
    }
  }

  claim if succeeds { misses_nothing(result, film, reel, spares) }
  claim if succeeds and film.reels.has(reel) {
    every named: Name, id: Name {
      is_in_reel(result, named, id) == (named == reel and reel_uses(film, reel, spares, id))
    }
  }

  claim if fails { reel_overflows(film, reel, spares) }

  uses = uses_in(film, reel, spares)
  needs = with_spares(uses, reel, spares)
  prove every need in needs { has_frame(needs, need.shot, need.span.first) }

  // The spares of a use's own reach include those of any shorter one.
  prove every used: SourceFrame, shot: Shot, frame: Int {
    every use in uses {
      if use.covers(used) and used.calls_for(spares, shot, frame) {
        is_listed(uses, use.at(used.frame)) and use.at(used.frame).calls_for(spares, shot, frame)
      }
    }
  }

  prove every frame: Frame, shot: Shot, shot_frame: Int, depth: Int {
    if shows(film, :sequence(Nested { id: reel }), frame, shot, shot_frame, depth) {
      is_played(uses, :shot(shot), shot_frame) and shot.plate_has(shot_frame)
    }
  } by {
    spec start = SourceFrame { source: :sequence(Nested { id: reel }), frame, reach: spares }
    playback.reel_is_used(film, reel, spares, start)
    shown_is_played(film, reel, spares, uses, start, shot, shot_frame, depth)
    shown_is_on_plate(film, start.source, frame, shot, shot_frame, depth)
  }

  needs
}

fn with_spares(uses: [Use], reel: Name, spares: Count) -> List<Need> {
  claim if succeeds {
    every shot: Shot, frame: Int {
      has_frame(result, shot, frame) == any used: SourceFrame {
        is_listed(uses, used) and used.calls_for(spares, shot, frame)
      }
    }
  }

  claim if succeeds {
    every shot: Shot, frame: Int {
      if is_played(uses, :shot(shot), frame) and shot.plate_has(frame) {
        has_frame_and_spares(result, shot, frame, spares)
      }
    }
  }

  claim if succeeds {
    every need in result { need.reel == reel }
  }

  claim if fails {
    any used: SourceFrame { is_listed(uses, used) and used.overflows(spares) }
  }

  var needs = List<Need>()
  for at, use in uses {
    invariant every shot: Shot, frame: Int {
      has_frame(needs, shot, frame)
        == any done in uses[..at] { done.calls_for(spares, shot, frame) }
    }

    :shot(shot) = use.source else continue
    prove is_listed(uses, use.at(use.span.first)) and is_listed(uses, use.at(use.span.last))

    // A slowed or frozen shot still gets its spares, since its speed may change again.
    margin = max(use.reach, spares)
    var start: Int = use.span.first - margin, end: Int = use.span.last + margin
    if shot.plate_frames is some(plate) {
      start = max(start, plate.first)
      end = min(end, plate.last)
    }

    // Joining can leave a use with only skipped frames, all of them beyond the plate.
    if start > end { continue }
    first = Frame.of(start) else fail TooFast { reel }
    last = Frame.of(end) else fail TooFast { reel }
    needs.push(Need { shot, reel, span: Span { first, last } })
  }

  prove every use in uses {
    every shot: Shot, frame: Int {
      use.calls_for(spares, shot, frame)
        == any used: SourceFrame { use.has(used) and used.calls_for(spares, shot, frame) }
    }
  } by {
    spares_surround(use, spares, shot, frame)
  }

  needs
}

// Goes down one level of nesting at a time, and joins that level's uses before it expands them.
// Otherwise sequences that each held the next one twice would take exponential time.
fn uses_in(film: Cut, reel: Name, spares: Count) -> List<Use> {
  claim if succeeds {
    every use in result { is_real(film, reel, spares, use) }
  }

  claim if succeeds {
    every used: SourceFrame {
      if is_used(film, reel, spares, used) { is_covered(result, used) }
    }
  }

  claim if fails { reel_overflows(film, reel, spares) }

  var uses: List<Use> = [
    Use { source: :sequence(Nested { id: reel }), span: whole_reel, reach: spares },
  ]
  spec start = uses[0]
  prove every used: SourceFrame {
    if start.has(used) { is_used(film, reel, spares, used) }
  } by {
    playback.reel_is_used(film, reel, spares, used)
  }

  // A use that's met again at a lower level isn't expanded again.
  var seen = Set<Use>(), next = 0
  while next < uses.size {
    invariant every use in seen { uses.has(use) }

    // Nothing is listed that isn't used, and nothing is missing below the levels that are done.
    invariant every use in uses { is_real(film, reel, spares, use) }
    invariant every i in 0..next { is_expanded(film, uses[i], uses) }

    level_end = uses.size
    inside = level_below(film, reel, spares, uses[next..])
    spec earlier = uses
    for at, inner in inside {
      invariant every use in inside[..at] { uses.has(use) }

      if seen.add(inner) { uses.push(inner) }
    }

    prove every i in 0..level_end { is_expanded(film, uses[i], uses) } by {
      stays_expanded(film, uses[i], if i < next { earlier } else { inside }, uses)
    }

    next = level_end
  }

  proof all_are_covered(film, reel, spares, uses)
  uses
}

// Returns what these uses play, one level down.
fn level_below(film: Cut, reel: Name, spares: Count, level: [Use]) -> List<Use> {
  proved require every use in level { is_real(film, reel, spares, use) }
  claim if succeeds {
    every use in result { is_real(film, reel, spares, use) }
  }

  claim if succeeds {
    every outer in level { is_expanded(film, outer, result) }
  }

  claim if fails { reel_overflows(film, reel, spares) }

  var inside = List<Use>()
  for at, outer in level {
    invariant every inner: SourceFrame {
      is_listed(inside, inner) == any done in level[..at] { done.leads_to(film, inner) }
    }

    invariant every inner: SourceFrame {
      if is_listed(inside, inner) { is_used(film, reel, spares, inner) }
    }

    proof inside_is_used(film, reel, spares, outer)
    inside.append(uses_inside(film, outer) else fail TooFast { reel })
  }

  joined(inside)
}

// Lists each frame of a source once, with its longest reach, since that has the other spares too.
fn joined(uses: [Use]) -> List<Use> {
  claim every used: SourceFrame {
    if is_listed(result, used) { is_listed(uses, used) }
  }

  claim every used: SourceFrame {
    if is_listed(uses, used) { is_covered(result, used) }
  }

  var kept = List<Use>()
  groups = uses.group_by(use => use.source)
  for source, its_uses in groups {
    invariant every used: SourceFrame {
      if is_listed(uses, used) and not _rest.has(used.source) { is_covered(kept, used) }
    }

    prove every use: Use {
      its_uses.has(use) == (uses.has(use) and use.source == source)
    }

    kept.append(joined_source(source, its_uses))
  }

  kept
}

fn joined_source(source: Source, uses: [Use]) -> List<Use> {
  proved require every use in uses { use.source == source }
  claim every used: SourceFrame {
    if is_listed(result, used) { is_listed(uses, used) }
  }

  claim every used: SourceFrame {
    if is_listed(uses, used) { is_covered(result, used) }
  }

  var kept = List<Use>()
  reaches = Set.of(uses.map(use => use.reach)).keys()
  for at, reach in reaches {
    invariant every used: SourceFrame {
      is_listed(kept, used)
        == (is_longest(uses, used) and any done in reaches[..at] { done == used.reach })
    }

    kept.append(where_longest(source, reach, uses))
  }

  prove every used: SourceFrame {
    if is_listed(uses, used) { is_covered(kept, used) }
  } by {
    has_a_longest(uses, used)
  }

  kept
}

// Returns the stretches where this is the longest reach.
fn where_longest(source: Source, reach: Count, uses: [Use]) -> List<Use> {
  proved require every use in uses { use.source == source }
  claim every used: SourceFrame {
    is_listed(result, used) == (is_longest(uses, used) and used.reach == reach)
  }

  these = Frames.of(uses.filter(use => use.reach == reach).map(use => use.span))
  longer = Frames.of(uses.filter(use => use.reach > reach).map(use => use.span))
  these.without(longer).spans.map(span => Use { source, span, reach })
}

// Returns none if a reach is too large.
fn uses_inside(film: Cut, outer: Use) -> List<Use>? {
  claim if result is some(uses) {
    every inner: SourceFrame { is_listed(uses, inner) == outer.leads_to(film, inner) }
  } else {
    any inner: SourceFrame {
      outer.leads_to(film, inner) and not playback.is_frame_number(inner.reach)
    }
  }

  var uses = List<Use>()
  :sequence(nested) = outer.source else return uses
  clips = film.sequences[nested.id]
  for at, clip in clips {
    invariant every inner: SourceFrame {
      is_listed(uses, inner) == any done in clips[..at] { outer.plays(done, inner) }
    }

    if clip.source is :footage { continue }
    span = clip.timing.source_span(outer.span) else continue
    prove outer.plays(clip, SourceFrame {
      source: clip.source,
      frame: span.first,
      reach: clip.timing.speed.scaled(outer.reach),
    })

    reach = try Count.of(clip.timing.speed.source_frames_for(outer.reach))
    uses.push(Use { source: clip.source, span, reach })
  }

  uses
}
