part of plans

// A plan's steps divide all the text's offsets among a row of nodes, and a `Track` follows one name
// through them. Names on different nodes are in order, and those on the same node tie. A chunk's
// entries keep to their tracks, so that holds between chunks too.

spec data Node { stage: Stage, last_read: Int?, next: Next }

// The first `done` nodes are buckets, and the next step works on the one after them.
spec data State { nodes: List<Node>, done: Int, read_count: Int }

// `seen` has the name's bookmark before each read that it took part in.
spec data Track { node: Int, keyed: Keyed, seen: List<Bookmark?> }

spec fn Span.node(self) -> Node { Node { stage: @stage, last_read: @last_read, next: @next } }

spec fn Plan.read(self, number: Int) -> Read {
  @reads.get(number) else Read { stage: :pieces, prefix: no_prefix, depth: 0, earlier: none }
}

// The nodes that a step leaves in place of the one that it works on.
spec fn Plan.nodes_after(self, step: Step, node: Node) -> [Node] {
  match step {
    :read_keys(number) => [Node { stage: @read(number).stage, last_read: number, next: :split }]
    :rewind(stage) => [Node { ..node, stage, next: :read_first }]
    :split(pivot) => [node, Node { ..node, next: :after_tie(pivot) }, node]
    :end_bucket => [node]
  }
}

spec fn Plan.state(self, time: Int) -> State {
  opaque

  claim 0 <= result.done <= result.nodes.size and result.read_count >= 0

  if not 0 < time <= @steps.size {
    return State {
      nodes: [Node { stage: :pieces, last_read: none, next: :read_first }],
      done: 0,
      read_count: 0,
    }
  }

  (state, step) = (@state(time - 1), @steps[time - 1])
  if state.done == state.nodes.size { return state }
  State {
    nodes: state.nodes[..state.done]
      + @nodes_after(step, state.nodes[state.done])
      + state.nodes[state.done + 1..],
    done: state.done + Int(step is :end_bucket),
    read_count: state.read_count + Int(step is :read_keys(_)),
  }
}

spec fn Read.is_for(self, names: Names, stage: Stage, last_read: Int?) -> Bool {
  @stage == stage and @prefix.suits(names, stage) and @earlier == last_read
}

spec fn Node.needs_rewind(self, names: Names, stage: Stage) -> Bool {
  @next is :after_tie(key) and @stage.after(names, key) == stage and @stage.rewinds_for(stage)
}

// The stage in which a node's names can be read as they are.
spec fn Node.read_stage(self, names: Names) -> Stage? {
  match @next {
    :read_first => @stage
    :after_tie(key) => {
      stage = try @stage.after(names, key)
      if @stage.rewinds_for(stage) { none } else { stage }
    }
    :split => none
  }
}

spec fn Plan.allows(
  self,
  names: Names,
  step: Step,
  node: Node,
  done: Int,
  read_count: Int,
) -> Bool {
  match step {
    :read_keys(number) => 0 <= number == read_count
      and number < @reads.size
      and node.read_stage(names) is some(stage)
      and @read(number).is_for(names, stage, node.last_read)
    :rewind(stage) => node.needs_rewind(names, stage)
    :split(_) => node.next is :split
    :end_bucket => 0 <= done < @last_reads.size and @last_reads[done] == node.last_read
  }
}

spec fn Plan.is_allowed(self, names: Names, time: Int) -> Bool {
  state = @state(time)
  0 <= time < @steps.size
    and state.done < state.nodes.size
    and @allows(names, @steps[time], state.nodes[state.done], state.done, state.read_count)
}

spec fn Plan.is_valid(self, names: Names, end: Int) -> Bool {
  opaque

  end <= 0 or (@is_allowed(names, end - 1) and @is_valid(names, end - 1))
}

spec fn is_below(number: Int?, end: Int) -> Bool {
  if number is some(known) { 0 <= known < end } else { true }
}

pub spec fn Plan.is_linked(self) -> Bool {
  (every number, reading in @reads { is_below(reading.earlier, number) })
    and every number in @last_reads { is_below(number, @reads.size) }
}

// `pending` stands for the nodes that aren't buckets yet, with the first on top.
spec fn Plan.is_building(self, names: Names, pending: [Span]) -> Bool {
  opaque

  claim if result { @is_linked() }

  state = @state(@steps.size)
  @is_valid(names, @steps.size)
    and @is_linked()
    and state.done == @last_reads.size
    and state.read_count == @reads.size
    and state.nodes.size == state.done + pending.size
    and (every bucket in 0..state.done { state.nodes[bucket].last_read == @last_reads[bucket] })
    and every at, span in pending {
      state.nodes[state.nodes.size - 1 - at] == span.node()
        and is_below(span.last_read, @reads.size)
    }
}

// Making a plan

proof fn Plan.starts_building(self, names: Names, pending: [Span]) {
  require @steps.size == 0, @reads.size == 0, @last_reads.size == 0, pending.size == 1
  require pending[0].node() == Node { stage: :pieces, last_read: none, next: :read_first }
  claim @is_building(names, pending)
}

spec fn Plan.extends(self, before: Plan) -> Bool {
  before.steps.is_prefix_of(@steps)
    and before.reads.is_prefix_of(@reads)
    and before.last_reads.is_prefix_of(@last_reads)
}

proof fn Plan.keeps_its_past(self, names: Names, before: Plan, time: Int) {
  require @extends(before), 0 <= time <= before.steps.size, before.is_valid(names, time)
  decreases time
  claim identical(@state(time), before.state(time)) and @is_valid(names, time)

  if time > 0 { @keeps_its_past(names, before, time - 1) }
}

// One more step has turned `span` into `spans`.
proof fn Plan.goes_on(self, names: Names, before: Plan, rest: [Span], span: Span, spans: [Span]) {
  require before.is_building(names, rest + [span]),
    @extends(before),
    @steps.size == before.steps.size + 1

  spec step = @steps[before.steps.size]

  require @allows(names, step, span.node(), before.last_reads.size, before.reads.size)
  require @reads.size == before.reads.size + Int(step is :read_keys(_))
  require @last_reads.size == before.last_reads.size + Int(step is :end_bucket)

  spec nodes = @nodes_after(step, span.node())

  require spans.size == nodes.size - Int(step is :end_bucket)
  require every at in 0..spans.size { spans[at].node() == nodes[nodes.size - 1 - at] }

  claim @is_building(names, rest + spans)

  @keeps_its_past(names, before, before.steps.size)
}

proof fn Plan.steps_on(self, names: Names, time: Int) {
  require @is_allowed(names, time)

  spec before = @state(time)
  spec after = @state(time + 1)
  spec nodes = @nodes_after(@steps[time], before.nodes[before.done])
  claim after.done == before.done + Int(@steps[time] is :end_bucket)
  claim after.read_count == before.read_count + Int(@steps[time] is :read_keys(_))
  claim after.nodes.size == before.nodes.size + nodes.size - 1
  claim every at, node in after.nodes {
    node
      == if at < before.done {
        before.nodes[at]
      } else if at < before.done + nodes.size {
        nodes[at - before.done]
      } else {
        before.nodes[at + 1 - nodes.size]
      }
  }
}

proof fn Plan.takes_step(self, names: Names, time: Int) {
  require @is_sound(names), 0 <= time < @steps.size
  claim @is_allowed(names, time)
}

// Following one name, and two

spec fn side_of(key: u64, pivot: u64) -> Int {
  if key < pivot { 0 } else if key == pivot { 1 } else { 2 }
}

spec fn Plan.track(self, names: Names, offset: Int, time: Int) -> Track {
  opaque

  if not 0 < time <= @steps.size {
    return Track {
      node: 0,
      keyed: Keyed { bookmark: Bookmark { start: offset, cursor: offset }, key: 0 },
      seen: [],
    }
  }

  track = @track(names, offset, time - 1)
  (done, bookmark) = (@state(time - 1).done, track.keyed.bookmark)
  match @steps[time - 1] {
    :read_keys(number) if track.node == done => Track {
      node: done,
      keyed: ties.read_next(names, @read(number).stage, @read(number).prefix, bookmark),
      seen: track.seen + [bookmark],
    }
    :read_keys(_) => Track { ..track, seen: track.seen + [none] }
    :rewind(stage) if track.node == done => Track {
      ..track,
      keyed: Keyed { bookmark: bookmark.rewound(names, stage), key: 0 },
    }
    :split(pivot) if track.node == done => Track {
      ..track,
      node: done + side_of(track.keyed.key, pivot),
    }
    :split(_) if track.node > done => Track { ..track, node: track.node + 2 }
    else => track
  }
}

spec fn Track.took_part(self, read: Int?) -> Bool {
  if read is some(number) { 0 <= number < @seen.size and @seen[number] is not none } else { true }
}

spec fn Plan.is_track(self, names: Names, offset: Int, state: State, track: Track) -> Bool {
  0 <= track.node < state.nodes.size
    and track.keyed.bookmark.start == offset
    and track.keyed.bookmark.is_in(names)
    and track.seen.size == state.read_count
    and track.took_part(state.nodes[track.node].last_read)
    and every number, seen in track.seen {
      if seen is some(bookmark) {
        bookmark.start == offset
          and bookmark.is_in(names)
          and track.took_part(@read(number).earlier)
      }
    }
}

proof fn Plan.track_is_right(self, names: Names, offset: Int, time: Int) {
  require @is_sound(names), names.has(offset), 0 <= time <= @steps.size
  decreases time
  claim @is_track(names, offset, @state(time), @track(names, offset, time))

  if time > 0 {
    @track_is_right(names, offset, time - 1)
    @takes_step(names, time - 1)
    if @steps[time - 1] is :read_keys(number) {
      ties.reading_moves_on(
        names,
        @read(number).stage,
        @read(number).prefix,
        @track(names, offset, time - 1).keyed.bookmark,
      )
    }
  }
}

spec fn Node.holds(self, names: Names, a: Keyed, b: Keyed) -> Bool {
  match @next {
    :read_first => ties.tie(names, @stage, a.bookmark, b.bookmark)
    :after_tie(key) => a.key == key and b.key == key and ties.keys_decide(names, @stage, a, b)
    :split => ties.keys_decide(names, @stage, a, b)
  }
}

spec fn Plan.agree(self, names: Names, state: State, a: Track, b: Track) -> Bool {
  (a.node >= b.node
      or standing(names, a.keyed.bookmark.start) < standing(names, b.keyed.bookmark.start))
    and (a.node != b.node
      or (0 <= a.node < state.nodes.size and state.nodes[a.node].holds(names, a.keyed, b.keyed)))
    and every number in 0..min(a.seen.size, b.seen.size) {
      if a.seen[number] is some(bookmark_a) and b.seen[number] is some(bookmark_b) {
        ties.tie(names, @read(number).stage, bookmark_a, bookmark_b)
      }
    }
}

proof fn Plan.tracks_agree(self, names: Names, a: Int, b: Int, time: Int) {
  require @is_sound(names), names.has(a), names.has(b), 0 <= time <= @steps.size
  decreases time
  claim @agree(names, @state(time), @track(names, a, time), @track(names, b, time))

  if time > 0 {
    (state, track_a, track_b) =
      (@state(time - 1), @track(names, a, time - 1), @track(names, b, time - 1))
    @tracks_agree(names, a, b, time - 1)
    @track_is_right(names, a, time - 1)
    @track_is_right(names, b, time - 1)
    @takes_step(names, time - 1)
    if track_a.node == state.done and track_b.node == state.done {
      unfold ties.keys_decide(names, state.nodes[state.done].stage, track_a.keyed, track_b.keyed)
      if @steps[time - 1] is :read_keys(number) {
        ties.reading_decides(
          names,
          @read(number).stage,
          @read(number).prefix,
          track_a.keyed.bookmark,
          track_b.keyed.bookmark,
        )
      }
    }
  }
}

pub proof fn Plan.buckets_are_in_order(self, names: Names, a: Int, b: Int) {
  require @is_sound(names), names.has(a), names.has(b), @bucket_of(names, a) < @bucket_of(names, b)
  claim standing(names, a) < standing(names, b)

  @tracks_agree(names, a, b, @steps.size)
  @track_is_right(names, b, @steps.size)
}

// Following a chunk

// Wherever `is_level` says so, the name's cursor was at the read's depth.
spec fn Plan.is_level_for(self, names: Names, is_level: [Bool], offset: Int, time: Int) -> Bool {
  opaque

  seen = @track(names, offset, time).seen
  seen.size == is_level.size and every number in 0..seen.size {
    if is_level[number] and seen[number] is some(bookmark) {
      bookmark.cursor == offset + @read(number).depth
    }
  }
}

// Where each node's entries start, and last where the chunk ends.
spec fn edges_of(bounds: [u16], ends: [Size]) -> [Int] {
  opaque

  claim result.size == bounds.size + ends.size
  claim every at, edge in result {
    edge == if at < bounds.size { Int(bounds[at]) } else { ends[result.size - 1 - at] }
  }

  bounds.map(bound => Int(bound)) + ends.reversed().map(end => Int(end))
}

spec fn Plan.is_on_track(
  self,
  source: Source,
  edges: [Int],
  is_level: [Bool],
  time: Int,
  at: Int,
  key: u64,
  place: Int,
) -> Bool {
  opaque

  (offset, nodes) = (source.bookmark(place).start, @state(time).nodes)
  track = @track(source.names, offset, time)
  0 <= track.node < nodes.size
    and edges.size == nodes.size + 1
    and edges[track.node] <= at < edges[track.node + 1]
    and source.bookmark(place) == track.keyed.bookmark
    and (nodes[track.node].next is not :split or key == track.keyed.key)
    and @is_level_for(source.names, is_level, offset, time)
}

spec fn are_edges(edges: [Int], count: Int) -> Bool {
  edges.size > 0 and edges[0] == 0 and edges[edges.size - 1] == count and every j in 0..edges.size {
    every i in 0..j { edges[i] <= edges[j] }
  }
}

spec fn Plan.is_following(
  self,
  source: Source,
  entries: Entries,
  outcome: Outcome,
  ends: [Size],
  time: Int,
) -> Bool {
  opaque

  (state, edges) = (@state(time), edges_of(outcome.bounds, ends))
  @is_sound(source.names)
    and source.can_sort(entries)
    and outcome.bounds.size == state.done + 1
    and ends.size == state.nodes.size - state.done
    and outcome.is_level.size == state.read_count
    and are_edges(edges, entries.count())
    and every at in 0..entries.count() {
      @is_on_track(source, edges, outcome.is_level, time, at, entries.keys[at], entries.places[at])
    }
}

// The range that the next step works on.
spec fn range_of(outcome: Outcome, ends: [Size]) -> (Int, Int) {
  (Int(outcome.bounds.last() else 0), ends.last() else 0)
}

proof fn Plan.can_take_step(
  self,
  source: Source,
  entries: Entries,
  outcome: Outcome,
  ends: [Size],
  time: Int,
) {
  require @is_following(source, entries, outcome, ends, time), 0 <= time < @steps.size

  spec range = range_of(outcome, ends)
  spec edges = edges_of(outcome.bounds, ends)
  claim @is_allowed(source.names, time) and source.can_sort(entries) and ends.size > 0
  claim 0 <= range.0 <= range.1 <= entries.count()
  claim edges.get(@state(time).done) == range.0 and edges.get(@state(time).done + 1) == range.1

  @takes_step(source.names, time)
}

// The entries in the range are just those on the node that the step works on.
proof fn Plan.entry_is(
  self,
  source: Source,
  entries: Entries,
  outcome: Outcome,
  ends: [Size],
  time: Int,
  at: Int,
) {
  require @is_following(source, entries, outcome, ends, time), 0 <= time < @steps.size
  require source.can_sort(entries), 0 <= at < entries.count()

  spec range = range_of(outcome, ends)
  spec node = @track(source.names, source.bookmark(entries.places[at]).start, time).node
  claim @is_on_track(
    source,
    edges_of(outcome.bounds, ends),
    outcome.is_level,
    time,
    at,
    entries.keys[at],
    entries.places[at],
  )
  claim (at < range.0) == (node < @state(time).done)
    and (at >= range.1) == (node > @state(time).done)
}

proof fn Plan.follows_read(
  self,
  source: Source,
  before: Entries,
  after: Entries,
  earlier: Outcome,
  outcome: Outcome,
  ends: [Size],
  time: Int,
  number: Int,
  is_level: Bool,
) {
  spec range = range_of(earlier, ends)
  spec reading = @read(number)

  require @is_following(source, before, earlier, ends, time),
    0 <= time < @steps.size,
    @steps[time] == :read_keys(number)
  require source.can_sort(before), 0 <= range.0 <= range.1 <= before.count()
  require after.has_sizes_of(before), after.is_same_outside(before, range.0, range.1)
  require outcome.bounds == earlier.bounds, outcome.is_level == earlier.is_level + [is_level]
  require every at in range.0..range.1 {
    has_read(
      source,
      reading.stage,
      reading.prefix,
      before.places[at],
      after.keys[at],
      after.places[at],
    )
  }

  require not is_level or every place in before.places[range.0..range.1] {
    source.bookmark(place).cursor == source.bookmark(place).start + reading.depth
  }

  claim source.keeps_names(before.places, after.places, range.0, range.1)
  claim @is_following(source, after, outcome, ends, time + 1)

  (names, edges) = (source.names, edges_of(earlier.bounds, ends))
  source.moving_cursors_keeps_names(before.places, after.places, range.0, range.1)
  @can_take_step(source, before, earlier, ends, time)
  @steps_on(names, time)
  prove every at in 0..after.count() {
    @is_on_track(source, edges, outcome.is_level, time + 1, at, after.keys[at], after.places[at])
  } by {
    @entry_is(source, before, earlier, ends, time, at)
  }
}

proof fn Plan.follows_rewind(
  self,
  source: Source,
  before: Entries,
  after: Entries,
  outcome: Outcome,
  ends: [Size],
  time: Int,
  stage: Stage,
) {
  spec range = range_of(outcome, ends)

  require @is_following(source, before, outcome, ends, time),
    0 <= time < @steps.size,
    @steps[time] == :rewind(stage)
  require source.can_sort(before), 0 <= range.0 <= range.1 <= before.count()
  require after.has_sizes_of(before), after.is_same_outside(before, range.0, range.1)
  require every at in range.0..range.1 {
    after.places[at] >= 0
      and source.bookmark(after.places[at])
        == source.bookmark(before.places[at]).rewound(source.names, stage)
  }

  claim source.keeps_names(before.places, after.places, range.0, range.1)
  claim @is_following(source, after, outcome, ends, time + 1)

  source.moving_cursors_keeps_names(before.places, after.places, range.0, range.1)
  @can_take_step(source, before, outcome, ends, time)
  unfold @is_following(source, before, outcome, ends, time)
}

proof fn Plan.follows_split(
  self,
  source: Source,
  before: Entries,
  after: Entries,
  outcome: Outcome,
  earlier_ends: [Size],
  ends: [Size],
  time: Int,
  pivot: u64,
  equal_from: Size,
  equal_to: Size,
) {
  spec range = range_of(outcome, earlier_ends)

  require @is_following(source, before, outcome, earlier_ends, time),
    0 <= time < @steps.size,
    @steps[time] == :split(pivot)
  require after.splits(before, range.0, range.1, pivot, (equal_from, equal_to)),
    ends == earlier_ends + [equal_to, equal_from]

  claim source.keeps_names(before.places, after.places, range.0, range.1)

  claim @is_following(source, after, outcome, ends, time + 1)

  (names, done) = (source.names, @state(time).done)
  (earlier_edges, edges) = (edges_of(outcome.bounds, earlier_ends), edges_of(outcome.bounds, ends))
  @can_take_step(source, before, outcome, earlier_ends, time)
  source.reordering_keeps_names(before.places, after.places, range.0, range.1)
  unfold @is_following(source, before, outcome, earlier_ends, time)
  prove every at, edge in edges {
    edge
      == if at <= done {
        earlier_edges[at]
      } else if at == done + 1 {
        equal_from
      } else if at == done + 2 {
        equal_to
      } else {
        earlier_edges[at - 2]
      }
  }

  prove every at in 0..after.count() {
    @is_on_track(source, edges, outcome.is_level, time + 1, at, after.keys[at], after.places[at])
  } by {
    key = key_after_split(after.keys, (equal_from, equal_to), pivot, at)
    was = if range.0 <= at < range.1 {
      before.index_of(range.0, range.1, key, after.places[at])
    } else {
      at
    }

    prove before.keys[was] == key and before.places[was] == after.places[at]
  }
}

proof fn Plan.follows_end(
  self,
  source: Source,
  entries: Entries,
  earlier: Outcome,
  outcome: Outcome,
  earlier_ends: [Size],
  ends: [Size],
  time: Int,
) {
  spec range = range_of(earlier, earlier_ends)

  require @is_following(source, entries, earlier, earlier_ends, time),
    0 <= time < @steps.size,
    @steps[time] is :end_bucket
  require range.1 < 1 << 16,
    outcome.bounds == earlier.bounds + [u16(range.1)],
    outcome.is_level == earlier.is_level
  require earlier_ends == ends + [range.1]

  claim source.keeps_names(entries.places, entries.places, range.0, range.1)
  claim @is_following(source, entries, outcome, ends, time + 1)

  (names, edges) = (source.names, edges_of(earlier.bounds, earlier_ends))
  @can_take_step(source, entries, earlier, earlier_ends, time)
  prove every at in 0..entries.count() {
    @is_on_track(
      source,
      edges,
      outcome.is_level,
      time + 1,
      at,
      entries.keys[at],
      entries.places[at],
    )
  }
}

proof fn Plan.has_followed(self, source: Source, entries: Entries, outcome: Outcome, ends: [Size]) {
  require source.can_sort(entries), @is_following(source, entries, outcome, ends, @steps.size)

  spec offsets = source.starts(entries.places[..entries.count()])
  claim @has_split(source.names, outcome, offsets)
}

// Resuming

spec fn Plan.level_point(self, next: Int?, outcomes: [Outcome]) -> (Stage, Int) {
  decreases max(0, 1 + (next else -1))

  number = next else return (:pieces, 0)
  reading = @read(number)
  if every outcome in outcomes { outcome.is_level.get(number) == true } {
    return (reading.stage, reading.depth)
  }

  if number >= 0 and is_below(reading.earlier, number) {
    @level_point(reading.earlier, outcomes)
  } else {
    (:pieces, 0)
  }
}

pub spec fn Plan.resumes_at(self, bucket: Int, outcomes: [Outcome]) -> (Stage, Int) {
  if 0 <= bucket < @last_reads.size {
    @level_point(@last_reads[bucket], outcomes)
  } else {
    (:pieces, 0)
  }
}

proof fn Plan.tie_at_level_point(
  self,
  names: Names,
  outcomes: [Outcome],
  a: Int,
  b: Int,
  next: Int?,
) {
  require @is_sound(names),
    @is_covered(names, outcomes, a),
    @is_covered(names, outcomes, b),
    names.has(a),
    names.has(b)
  require @track(names, a, @steps.size).took_part(next),
    @track(names, b, @steps.size).took_part(next)
  decreases max(0, 1 + (next else -1))

  spec point = @level_point(next, outcomes)
  claim Bookmark { start: a, cursor: a + point.1 }.is_in(names)
  claim ties.tie(
    names,
    point.0,
    Bookmark { start: a, cursor: a + point.1 },
    Bookmark { start: b, cursor: b + point.1 },
  )

  if next is some(number) {
    @track_is_right(names, a, @steps.size)
    if every outcome in outcomes { outcome.is_level.get(number) == true } {
      @tracks_agree(names, a, b, @steps.size)
    } else if is_below(@read(number).earlier, number) {
      @tie_at_level_point(names, outcomes, a, b, @read(number).earlier)
    }
  }
}

// A bucket's sort may start from its resume point, with names from any chunks.
pub proof fn Plan.bucket_ties(self, names: Names, outcomes: [Outcome], a: Int, b: Int) {
  require @is_sound(names), @is_covered(names, outcomes, a), @is_covered(names, outcomes, b)
  require @bucket_of(names, a) == @bucket_of(names, b)

  spec point = @resumes_at(@bucket_of(names, a), outcomes)
  claim Bookmark { start: a, cursor: a + point.1 }.is_in(names)
  claim ties.tie(
    names,
    point.0,
    Bookmark { start: a, cursor: a + point.1 },
    Bookmark { start: b, cursor: b + point.1 },
  )

  @track_is_right(names, a, @steps.size)
  @tie_at_level_point(names, outcomes, a, b, @last_reads[@bucket_of(names, a)])
}
