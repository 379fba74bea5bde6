// The state of the interface, and what the player can do to it.
import ./funder { judge }
import ./game { Game }
import ./history { Position }
import ./marking { marks_for_claims }
import ./people { Measure, Trait, measure_count }
import ./refusal { Refusal }
import ./round { Report }
import ./slices { Direction, everyone }

pub type Answer = claims | nothing_works

// What a key can do to the slice, the measure or the bookmarks.
pub type Move =
  | step_level(Direction)
  | clear
  | move_measure(rows: Int)
  | toggle_bookmark
  | go_to_bookmark(index: Size)

pub type Screen =
  | briefing
  | browse
  | people(selected_row: Size)
  | help
  | confirm_opinion
  | opinion
  | confirm(Answer)
  | verdicts(opened: Size)  // Next year's results are opened one claim at a time.
  | recap
  | career

// The question that q asks. It isn't a Screen, since the screen stays as it was beneath it.
pub type Quitting = no | asking | confirmed

pub data App {
  game: Game,
  screen: Screen = :briefing,
  trait: Trait = :age,
  measure: Measure = 0,
  // Why a key was refused. It's shown until the browsing screen gets another key, so it outlasts
  // q and Alt, which never reach that screen.
  refusal: Refusal? = none,
  quitting: Quitting = :no,
}

// It's short enough to pass on to a friend.
pub fn random_seed() -> Int { Random.below(1_000_000) }

pub fn App.new(seed: Int) -> App { App { game: Game.new(seed) } }

pub fn App.move_trait(edit self, rows: Int) {
  @trait = Trait.all[(Int(@trait) + rows).floor_mod(Trait.all.size)]
}

fn App.position(self) -> Position {
  Position {
    trait: @trait,
    slice: @game.round.slice,
    measure: @measure,
    bookmarks: @game.round.bookmarks,
  }
}

spec fn App.has_moved_from(self, earlier: App) -> Bool {
  @game.round.slice != earlier.game.round.slice
    or @measure != earlier.measure
    or @game.round.bookmarks != earlier.game.round.bookmarks
}

// A move that's refused or changes nothing leaves nothing to undo.
pub fn App.make(edit self, move: Move) {
  claim @game.continues(old @game) and @game.index == old @game.index

  spec earlier = (old @game.round.history).positions()
  claim @game.round.history.positions()
    == if @has_moved_from(old self) { earlier + [(old self).position()] } else { earlier }

  before = @position()
  {
    @apply(move)
    if @position() != before { @game.remember(before) }
  } catch refusal {
    @refusal = refusal
  }
}

fn App.apply(edit self, move: Move) {
  @game.round.refuse_if_answered()  // The measure is kept here, where the round can't guard it.
  match move {
    :step_level(direction) => @game.look_at(@game.round.slice.stepped(@trait, direction))
    :clear => @game.look_at(everyone)
    :move_measure(rows) => @measure = (@measure + rows).floor_mod(measure_count)
    :toggle_bookmark => @game.toggle_bookmark(@measure)
    :go_to_bookmark(index) => @go_to_bookmark(index)
  }
}

fn App.go_to_bookmark(edit self, index: Size) {
  headline = @game.round.bookmarks.get(index) else return
  (slice, measure) = (headline.slice, headline.measure)
  @game.look_at(slice)
  @measure = measure
}

pub fn App.undo(edit self) {
  // It goes back by just one move, and isn't a move itself. With none left, it only says so.
  spec before = old @game.round
  claim if before.report is none and not before.history.positions().is_empty() {
    before.history.positions() == @game.round.history.positions() + [@position()]
  } else {
    @refusal is not none and identical(self, App { ..old self, refusal: @refusal })
  }

  // It can't be used to hide a slice, win back an opinion, or change an answer or earlier marks.
  claim @game.continues(old @game) and identical(@game.round.tried, before.tried)
  claim @game.round.opinion == before.opinion
    and @game.opinions_left() == (old @game).opinions_left()
  claim @game.round.report == before.report and @game.past == old @game.past

  position = @game.undo() catch refusal {
    @refusal = refusal
    return
  }

  (@trait, @measure) = (position.trait, position.measure)
}

// Only for the proof: an undo takes back any move, even if another trait has been selected since.
pub fn undo_takes_back_a_move(start: App, move: Move, selected: Trait) -> ProofOnly<Bool> {
  claim result

  var app = copy start
  app.make(move)
  spec was_a_move = app.has_moved_from(start)
  app.trait = selected
  app.undo()
  proof_only(
    if was_a_move {
      not app.has_moved_from(start)
        and app.trait == start.trait
        and app.game.round.history.positions() == start.game.round.history.positions()
    }
  )
}

// An opinion that has been given is shown again for free.
pub fn App.open_opinion(edit self) {
  claim identical(@game, old @game)

  if @game.round.opinion is not none {
    @screen = :opinion
  } else if @game.opinion_refusal() is some(refusal) {
    @refusal = refusal
  } else {
    @screen = :confirm_opinion
  }
}

pub fn App.ask_for_opinion(edit self) {
  // Asking moves nothing, tries no slice, and answers nothing.
  spec before = old @game.round
  claim @game.round.slice == before.slice and @measure == old @measure and @trait == old @trait
  claim identical(@game.round.tried, before.tried) and @game.round.bookmarks == before.bookmarks
  claim @game.round.report is none and @game.past == old @game.past

  @game.ask_for_opinion() catch reason {
    panic("an opinion was confirmed that can't be given: {reason}")
  }

  @screen = :opinion
}

pub fn App.ask_to_send_claims(edit self) {
  if @game.round.bookmarks.is_empty() { @refusal = :no_claims } else { @screen = :confirm(:claims) }
}

pub fn App.send(edit self, answer: Answer) {
  // The round is marked for the answer that the player gave.
  spec world = (old @game).round.hidden_world()
  claim @game.round.report is some(report) and match answer {
    :claims => report.verdicts()
        == (old @game.round.bookmarks).map(headline => judge(headline, world.next_year))
      and report.marks == marks_for_claims(report.verdicts(), old @game.round.opinion)
    :nothing_works => report.marks == if world.truth.effect is none { 100 } else { 0 }
  }

  {
    match answer {
      :claims => @game.send_claims()
      :nothing_works => @game.declare_nothing_works()
    }
  } catch refusal {
    panic("an answer was confirmed that can't be sent: {refusal.message}")
  }

  @screen = :verdicts(0)
}

// Only for the screens that follow the answer.
pub fn App.report(self) -> read Report {
  @game.round.report else panic("the round has no answer yet")
}

pub fn App.finish_round(edit self) {
  @game.finish_round()
  @screen = if @game.is_over() { :career } else { :briefing }
  (@trait, @measure) = (:age, 0)
}

pub fn App.play_again(edit self) {
  require @game.is_over()

  self = App.new(random_seed())
}
