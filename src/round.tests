import graph
import random

fn digest(digit: Int) -> Digest { "{digit}".repeat(64) }

fn work(version: Int) -> Work { Work { digest: digest(version), extension: "" } }

fn round_of(teams: [Size], seed: u64 = 0) -> Round {
  Round.new(List.filled_by(teams.size, at => roster.Entry { name: "s{at}", team: teams[at] }), seed)
}

fn Round.hand_in_all(edit self) {
  for author in 0..@students.size { _ = @hand_in(author, work(0)) }
}

fn Round.review(edit self, reviewer: Size) {
  at = @draw_plain(reviewer)
  _ = @hand_back(reviewer, at + 1, digest(9))
}

test "asking again gives the same draw, until its review is handed back" {
  var round = round_of([0, 1, 2])
  expect round.draw_plain(0) fails :hand_in_first
  round.hand_in_all()
  expect round.draw_plain(0) == 0
  expect round.draw_plain(1) == 1
  expect round.draw_plain(0) == 0 and round.draws.size == 2

  expect round.hand_back(0, each(2, 3), digest(9)) fails :not_your_copy
  _ = round.hand_back(0, 1, digest(9))
  expect round.draw_plain(0) == 2
  _ = round.hand_back(0, 3, digest(9))
  expect round.draw_plain(0) fails :all_done
}

test "a student waits when the only work in the box is needed by others" {
  // Students 0 and 1 are a team, so they need both of the other works for themselves.
  var round = round_of([0, 0, 1, 2])
  _ = round.hand_in(2, work(0))
  _ = round.hand_in(3, work(0))
  expect round.draw_plain(2) fails :not_yet

  _ = round.hand_in(0, work(0))
  expect round.draw_plain(2) == 0 and round.draws[0].author == 0
}

test "work can be replaced until it's drawn, or its author has drawn" {
  var round = round_of([0, 1, 2])
  expect not round.hand_in(0, work(1))
  expect round.hand_in(0, work(2))
  _ = round.hand_in(1, work(3))
  _ = round.draw_plain(1)
  expect round.hand_in(0, work(4)) fails :work_was_drawn
  expect round.hand_in(1, work(4)) fails :has_seen_others

  expect not round.hand_in(0, work(2))
  expect round.students[0].work == work(2)
}

test "the roster's order doesn't say whose work is drawn" {
  var authors = Set<Size>()
  for seed in 0..50 {
    var round = round_of([0, 1, 2, 3, 4], u64(seed))
    round.hand_in_all()
    round.review(0)
    _ = authors.add(round.draws[0].author)
  }

  expect authors.keys().sorted() == [1, 2, 3, 4]
}

test "no classmate is a better guess than another for whose work was drawn" {
  var counts = List.filled(5, 0)
  for seed in 0..400 {
    var round = round_of([0, 1, 2, 3, 4], u64(seed))
    round.hand_in_all()
    round.review(2)
    counts[round.draws[0].author] += 1
  }

  // A fair draw gives each 100, give or take 9.
  for author in [0, 1, 3, 4] { expect 70 <= counts[author] <= 130 }
}

test "every work is drawn once before any is drawn twice, where that's safe" (seed: u64) {
  var round = round_of([0, 1, 2, 3, 4, 5, 6, 7], seed)
  round.hand_in_all()
  for reviewer in 0..6 { round.review(reviewer) }
  expect Set.of(round.draws.map(draw => draw.author)).size == 6
}

test "a student isn't given the same team's program twice, when another's is there" (seed: u64) {
  var round = round_of([0, 0, 1, 1, 2, 2], seed)
  for author in 0..6 { _ = round.hand_in(author, work(author / 2)) }
  for _ in 0..2 { round.review(0) }
  expect round.drawn_copy(0).work != round.drawn_copy(1).work
}

test "a make-up is of a file that the student hasn't had, where there is one" (seed: u64) {
  var round = round_of([0, 1, 1, 2, 2, 3], seed)
  for author in 0..6 {
    _ = round.hand_in(author, work(round.students[author].team))
    _ = round.excuse(author)
  }

  for _ in 0..3 {
    _ = round.hand_back(0, round.draw(0, extra: true) + 1, digest(9))
  }

  expect Set.of(round.draws.map(draw => round.students[draw.author].work)).size == 3
  expect round.draw(0, extra: true) fails :no_make_up
}

test "the teacher's choice comes before the least drawn work, and a file that's new" {
  var round = round_of([0, 1, 1, 2, 3, 4])
  for author in 0..6 { _ = round.hand_in(author, work(round.students[author].team)) }
  expect round.assign(3, 2) == 0
  _ = round.hand_back(0, round.assign(0, 1) + 1, digest(9))

  // Nobody has drawn 4 or 5, and 0 has just had the file that 2 handed in.
  expect round.assign(0, 2) == 2
  expect round.draws[2] == Draw { reviewer: 0, author: 2 }
}

test "the teacher can't assign a work that others need to complete the round" {
  // Students 0 and 1 are a team, so they need both of the other works for themselves.
  var round = round_of([0, 0, 1, 2])
  round.hand_in_all()
  expect round.assign(2, 3) fails :spoils_round
  expect round.assign(2, 1) == 0
}

test "in a round that's already short, the teacher can't assign a work if that costs a review" {
  var round = round_of([0, 0, 0, 1, 2, 3])
  round.hand_in_all()
  round.drop_out(5)
  expect round.outlook().unreceived.sum() == 2
  expect round.assign(3, 4) fails :shortens_round
  expect round.assign(3, 0) == 0
  expect round.outlook().unreceived.sum() == 2
}

// Every way to split `size` students into teams of at most `largest`.
fn team_sizes(size: Int, largest: Int) -> List<List<Int>> {
  if size == 0 { return [[]] }
  var splits = List<List<Int>>()
  for first in 1..=min(size, largest) {
    for rest in team_sizes(size - first, first) { splits.push([first] + rest) }
  }

  splits
}

// This is what `open` tells a teacher whose roster it refuses.
test "a new round is completable if it has three students, and no team of over half" {
  size = each(1..=14)
  for sizes in team_sizes(size, size) {
    var teams = List<Size>()
    for team, members in sizes { teams.grow_by(members, team) }
    expect round_of(teams).outlook().is_completable() == (size >= 3 and 2 * sizes[0] <= size)
  }
}

// A model of the rules, which shares no code with the round.
data Ticket { by: Int, of: Int, is_returned: Bool = false, is_void: Bool = false }

type Model {
  teams: List<Size>,
  handed_in: Set<Int> = Set(),
  dropped: Set<Int> = Set(),
  excused: Set<Int> = Set(),
  tickets: List<Ticket> = [],
}

fn Model.written(self, by: Int) -> Int { @tickets.count(t => t.by == by and not t.is_void) }
fn Model.received(self, of: Int) -> Int { @tickets.count(t => t.of == of and not t.is_void) }

fn Model.may_pair(self, by: Int, of: Int) -> Bool {
  by != of
    and @teams[by] != @teams[of]
    and not (@dropped.has(by) or @dropped.has(of))
    and not @tickets.any(ticket => ticket.by == by and ticket.of == of)
}

// Whether the pair may be drawn without --extra.
fn Model.allows(self, by: Int, of: Int) -> Bool {
  @may_pair(by, of) and not @excused.has(by) and @written(by) < 2 and @received(of) < 2
}

// The most draws that can still be made. Only a small class can be searched in full.
fn Model.most(edit self) -> Int {
  if @teams.size <= 5 { @most_by_search() } else { @most_by_flow() }
}

fn Model.most_by_flow(self) -> Int {
  size = @teams.size
  (source, sink) = (2 * size, 2 * size + 1)
  var edges = List<(Int, Int)>(), capacities = List<u32>()
  for who in 0..size {
    edges.extend([(source, who), (size + who, sink)])
    capacities.push(u32(max(2 - @written(who), 0)))
    capacities.push(u32(max(2 - @received(who), 0)))
    for of in 0..size {
      if not @allows(who, of) { continue }
      edges.push((who, size + of))
      capacities.push(1)
    }
  }

  network = graph.Network.from_edges(sink + 1, edges) else panic("every node is in range")
  network.max_flow(source, sink, capacities).total
}

// Tries every way to go on, among the pairs that are numbered `from` or higher.
fn Model.most_by_search(edit self, from: Int = 0) -> Int {
  size = @teams.size
  var most = 0
  for pair in from..size * size {
    if not @allows(pair / size, pair % size) { continue }
    @tickets.push(Ticket { by: pair / size, of: pair % size })
    most = max(most, 1 + @most_by_search(pair + 1))
    _ = @tickets.pop()
    if most == 2 * (size - from / size) { break }  // Nobody makes more than two.
  }

  most
}

fn Model.is_safe(edit self, by: Int, of: Int) -> Bool {
  if not @allows(by, of) { return false }
  before = @most()
  @tickets.push(Ticket { by, of })
  after = @most()
  _ = @tickets.pop()
  after == before - 1
}

fn Model.held_by(self, student: Int) -> Size? {
  @tickets.find_where(t => t.by == student and not t.is_returned and not t.is_void)
}

// The totals of reviews too few written, and too few received.
fn Model.shortfall(edit self) -> (Int, Int) {
  most = @most()
  var unwritten = -most, unreceived = -most
  for who in 0..@teams.size {
    if @dropped.has(who) { continue }
    if not @excused.has(who) { unwritten += max(2 - @written(who), 0) }
    unreceived += max(2 - @received(who), 0)
  }

  (unwritten, unreceived)
}

// What a student who holds no copy may be given. If it's nothing, that comes with the refusal.
data Verdict { authors: List<Int> = [], otherwise: Refusal, is_make_up: Bool = false }

fn Model.plain_verdict(edit self, student: Int) -> Verdict {
  if @dropped.has(student) { return Verdict { otherwise: :dropped } }
  if not @handed_in.has(student) { return Verdict { otherwise: :hand_in_first } }
  if @excused.has(student) { return Verdict { otherwise: :excused } }
  if @written(student) >= 2 { return Verdict { otherwise: :all_done } }
  var safe = List<Int>()
  for author in 0..@teams.size {
    if @is_safe(student, author) { safe.push(author) }
  }

  Verdict {
    authors: safe.filter(author => @handed_in.has(author)),
    otherwise: if safe.is_empty() { :nothing_left } else { :not_yet },
  }
}

fn Model.extra_verdict(edit self, student: Int) -> Verdict {
  plain = @plain_verdict(student)
  if plain.otherwise is not :nothing_left | :all_done | :excused { return plain }
  var authors = List<Int>()
  for author in 0..@teams.size {
    if not @may_pair(student, author) or @written(student) == 3 { continue }
    fits = if plain.otherwise is :nothing_left {
      @received(author) == 2
    } else {
      @received(author) < 2 and @volunteer_helps(student, author)
    }

    if fits { authors.push(author) }
  }

  Verdict {
    authors: authors.filter(author => @handed_in.has(author)),
    otherwise: if authors.is_empty() { :no_make_up } else { :not_yet },
    is_make_up: true,
  }
}

fn Model.volunteer_helps(edit self, by: Int, of: Int) -> Bool {
  before = @shortfall()
  @tickets.push(Ticket { by, of })
  after = @shortfall()
  _ = @tickets.pop()
  after.1 < before.1 and after.0 <= before.0
}

// Asks for a draw, and checks the answer against the model.
fn checked_draw(edit round: Round, edit model: Model, student: Size, extra: Bool) -> Size? {
  if model.held_by(student) is some(held) {
    expect round.make_ups()[student] is none
    expect round.draw(student, extra) == held
    return held
  }

  with_extra = model.extra_verdict(student)
  can_make_up = with_extra.is_make_up and not with_extra.authors.is_empty()
  kind: MakeUp = if model.excused.has(student) or model.written(student) >= 2 {
    :volunteer
  } else {
    :missing
  }

  expect round.make_ups()[student] == if can_make_up { some(kind) } else { none }

  verdict = if extra { with_extra } else { model.plain_verdict(student) }
  at = round.draw(student, extra) catch refusal {
    expect verdict.authors.is_empty()
    expect refusal == if can_make_up { :needs_extra(verdict.otherwise) } else { verdict.otherwise }
    return none
  }

  expect at == model.tickets.size
  author = round.draws[at].author
  expect verdict.authors.has(author)
  expect verdict.authors.all(other => model.received(other) >= model.received(author))

  before = model.shortfall()
  model.tickets.push(Ticket { by: student, of: author })
  after = model.shortfall()
  expect after.0 <= before.0 and after.1 <= before.1
  expect after.0 + after.1 == before.0 + before.1 - Int(verdict.is_make_up)
  at
}

// Every reason to refuse the teacher a new draw for this pair.
fn Model.objections(edit self, by: Int, of: Int) -> List<Objection> {
  var found = List<Objection>()
  for who in [by, of] {
    if @dropped.has(who) { found.push(:dropped("s{who}")) }
    if not @handed_in.has(who) { found.push(:not_handed_in("s{who}")) }
  }

  if @excused.has(by) { found.push(:excused("s{by}")) }
  if @held_by(by) is some(held) { found.push(:holds_another("s{by}", held + 1)) }
  if by == of { found.push(:own_work) }
  if by != of and @teams[by] == @teams[of] { found.push(:teammates("s{by}", "s{of}")) }
  if @tickets.any(t => t.by == by and t.of == of) { found.push(:drawn_before("s{by}", "s{of}")) }
  if @written(by) >= 2 { found.push(:reviewer_has_two("s{by}")) }
  if @received(of) >= 2 { found.push(:work_has_two("s{of}")) }
  if found.is_empty() and @shortfall() == (0, 0) {
    @tickets.push(Ticket { by, of })
    if @shortfall() != (0, 0) { found.push(:spoils_round) }
    _ = @tickets.pop()
  } else if found.is_empty() and not @is_safe(by, of) {
    found.push(:shortens_round)
  }

  found
}

// Assigns a work, and checks the answer against the model.
fn checked_assign(edit round: Round, edit model: Model, by: Size, of: Size) {
  if model.held_by(by) is some(held) and model.tickets[held].of == of {
    expect round.assign(by, of) == held
    return
  }

  objections = model.objections(by, of)
  at = round.assign(by, of) catch objection {
    expect objections.has(objection)
    return
  }

  expect objections.is_empty() and at == model.tickets.size
  model.tickets.push(Ticket { by, of })
}

type Who = Int where 0 <= it <= 4
type Layout = Int where 0 <= it <= 4
type Action = hand_in | ask | ask_extra | review | review_extra | excuse | drop_out | assign(Size)

fn play(edit round: Round, edit model: Model, action: Action, who: Size) {
  match action {
    :hand_in => if model.dropped.has(who) {
      expect round.hand_in(who, work(0)) fails :dropped
    } else {
      expect not round.hand_in(who, work(0))
      _ = model.handed_in.add(who)
    }
    :ask | :ask_extra => _ = checked_draw(edit round, edit model, who, action is :ask_extra)
    :review | :review_extra => if checked_draw(edit round, edit model, who, action is :review_extra)
        is some(at) {
      expect not round.hand_back(who, at + 1, digest(9))
      model.tickets[at].is_returned = true
    }
    :assign(author) => checked_assign(edit round, edit model, who, author % model.teams.size)
    :excuse => if model.dropped.has(who) {
      expect round.excuse(who) fails :excusing_dropout
    } else {
      held = model.held_by(who)
      expect round.excuse(who) == held
      _ = model.excused.add(who)
      if held is some(at) {
        model.tickets[at].is_void = true
        expect round.hand_back(who, at + 1, digest(9)) fails :copy_is_lost(:taken_back)
      }
    }
    :drop_out => {
      round.drop_out(who)
      _ = model.dropped.add(who)
      for edit ticket in model.tickets {
        if not ticket.is_returned and (ticket.by == who or ticket.of == who) {
          ticket.is_void = true
        }
      }
    }
  }

  expect model.tickets == round.draws.map(draw => Ticket {
    by: draw.reviewer,
    of: draw.author,
    is_returned: draw.progress is :returned(_),
    is_void: draw.progress is :canceled | :taken_back,
  })
}

// Everyone who's left finishes, and the round has to end with as many draws as it could. Then they
// draw what make-ups they can.
fn play_out(edit round: Round, edit model: Model) {
  size = model.teams.size
  expected_draws = model.tickets.size + model.most()
  for who in 0..size { play(edit round, edit model, :hand_in, who) }
  for turn in 0..2 * size { play(edit round, edit model, :review, turn % size) }
  expect round.draws.size == expected_draws
  for turn in 0..3 * size { play(edit round, edit model, :review_extra, turn % size) }
  outlook = round.outlook()
  expect (outlook.unwritten.sum(), outlook.unreceived.sum()) == model.shortfall()
  expect not round.draws.any(draw => draw.progress is :open)
  expect json.decode_saved<Round>(json.encode(round)) == round
}

// Random steps seldom get far on their own, so some students hand in and review before them.
test "any order of events matches the model, and then the round can be played out" (
  layout: Layout,
  seed: u64,
  early: [Who; 6],
  steps: List<(Action, Who)>,
) {
  set_time_limit(120s)
  layouts: List<List<Size>> = [
    [0, 1, 2, 3, 4],
    [0, 0, 1, 2, 3],
    [0, 0, 1, 1, 2],
    [0, 1, 0, 1, 2],
    [0, 0, 0, 1, 2],
  ]
  var round = round_of(layouts[layout], seed), model = Model { teams: layouts[layout] }
  for who in early {
    play(edit round, edit model, :hand_in, who)
    play(edit round, edit model, :review, who)
  }

  for (action, who) in steps { play(edit round, edit model, action, who) }
  expect model.most_by_flow() == model.most_by_search()
  play_out(edit round, edit model)
}

type ClassSize = Int where 6 <= it <= 20
type Dropouts = Int where 0 <= it <= 4

// One team is about half of the class, so most dropouts leave the round short, with little slack.
test "a larger class with dropouts matches the model" (
  size: ClassSize,
  dropouts: Dropouts,
  excuses: Dropouts,
  seed: u64,
) {
  set_time_limit(120s)
  var rng = random.new(seed)
  large_team = size / 2 - rng.below(2)
  var teams =
    List.filled_by(size, at => Size(if at < large_team { 0 } else { 1 + rng.below(size) }))
  rng.shuffle(edit teams)

  var steps = List<(Action, Size)>()
  for who in 0..size {
    for action in [Action.hand_in, :hand_in, :ask, :review, :review, :ask_extra, :review_extra] {
      steps.push((action, who))
    }

    steps.push((:assign(rng.below(size)), who))
  }

  for _ in 0..dropouts { steps.push((:drop_out, rng.below(size))) }
  for _ in 0..excuses { steps.push((:excuse, rng.below(size))) }
  rng.shuffle(edit steps)

  var round = round_of(teams, seed), model = Model { teams }
  for (action, who) in steps { play(edit round, edit model, action, who) }
  play_out(edit round, edit model)
}
