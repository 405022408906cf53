// The state of the interface, and what each key does to it.
import extra/tui { Key, Mods }
import ./deal { BoxNumber, Level }
import ./fairness { can_be_given }
import ./game { Game, Refusal }
import ./hints { Hint, is_in_play }
import ./plan { Placement, Plan }
import ./record { Record, Truth }
import ./rivals { is_won }

// A notice lasts until the next key that's pressed with the game in sight.
pub type Notice = refused(Refusal) | hint(Hint) | solved | swapped(buildings_changed: Int)

// The desk has one sketch and the player's answer. The gallery has all of the sketches. The record
// is the desk, with a timeline of what the sketches prove.
pub type Screen = desk | gallery | record

pub type Dialog = help | new_box | quit

pub data App {
  level: Level,
  number: BoxNumber,
  game: Game,
  record: Record = Record.new(),
  screen: Screen = :desk,
  dialog: Dialog? = none,
  notice: Notice? = none,
  has_quit: Bool = false,
}

pub fn App.new(level: Level, number: BoxNumber) -> App {
  claim is_in_play(result.game.puzzle)
  claim result.level == level
    and result.number == number
    and result.game.puzzle == deal.new_puzzle(level, number)

  App { level, number, game: Game.new(deal.new_puzzle(level, number)) }
}

// A random box has a short number, so that it's easy to note down.
pub fn random_box() -> BoxNumber { 1 + Random.below(9999) }

pub fn App.has_unfinished_work(self) -> Bool {
  (@game.has_moves() and not @game.puzzle.is_solved()) or @record.is_unfinished(@game.puzzle)
}

// The box has been solved, and the player hasn't pressed a key at the game since. A window that's
// too small may have opened the quit question meanwhile.
spec fn App.is_fresh_win(self) -> Bool {
  @notice is some(:solved)
    and @screen is :desk
    and @game.held is none
    and @dialog is none | some(:quit)
}

pub fn App.press(edit self, key: Key) {
  claim if @notice is some(:refused(_)) { @game == old @game }
  claim if @notice is some(:solved) { @game.puzzle.is_solved() }
  claim if is_in_play(old @game.puzzle) { is_in_play(@game.puzzle) }
  claim if is_in_play(old @game.puzzle) and @notice is some(:hint(hint)) {
    hint.is_true(@game.puzzle)
  }

  // The caption that's shown beside a hint is the one for its building and sketch.
  claim if is_in_play(old @game.puzzle) and @notice is some(:hint(hint)) {
    (@game.building(), @game.era) == (hint.building, hint.era)
      and hint.agrees_with_caption(@game.puzzle)
  }

  // The first key after a win never changes the answer or picks up a piece, unless it's u.
  claim if @game.puzzle.is_solved() and not (old @game.puzzle).is_solved() { @is_fresh_win() }
  claim if (old self).is_fresh_win() and key is not :char('u') {
    @game.puzzle == old @game.puzzle and @game.held is none
  }

  // The gallery doesn't show the plan, so a key that changes it ends on the desk, unless it was
  // pressed in the record.
  claim @game.puzzle.plan == old @game.puzzle.plan
    or @screen is :desk
    or (@screen is :record and old @screen is :record)
  claim if @screen is :record { @game.puzzle.is_solved() }

  // A swap leaves the box solved, and the record open where it was.
  claim if is_won(old @game.puzzle) and @notice is some(:swapped(_)) {
    @game.puzzle.is_solved()
      and @screen is :record
      and (@game.era, @game.selected) == (old @game.era, old @game.selected)
  }

  // Replies are only lost by opening a new box.
  claim (old @record.replies).is_prefix_of(@record.replies)
    or (old @dialog is some(:new_box) and not @game.has_moves())

  // A key that adds a reply gives it the truth.
  claim if is_won(old @game.puzzle) {
    every reply in @record.replies {
      (old @record.replies).has(reply)
        or reply.truth.is_exact(@game.puzzle, reply.building, reply.era)
    }
  }

  (was_solved, plan_before) = (@game.puzzle.is_solved(), @game.puzzle.plan)
  only_stops_replay = @notice is some(:solved) and @dialog is none and is_move(key)
  @notice = none
  if not only_stops_replay {
    @dispatch(key) catch reason { @notice = :refused(reason) }
  }

  if @screen is :gallery and @game.puzzle.plan != plan_before { @screen = :desk }
  if @screen is :record and not @game.puzzle.is_solved() { @screen = :desk }
  if @game.puzzle.is_solved() and not was_solved {
    (@notice, @screen) = (:solved, :desk)
    @game.go_to_era(0)
  }
}

// The keys that change the answer or pick up a piece on the desk, apart from undo.
fn is_move(key: Key) -> Bool {
  key is :enter | :delete | :backspace | :char(' ' | 'x' | 'f' | '<' | ',' | '>' | '.')
}

// While the window is too small to show the game, all that a player can do is quit.
pub fn App.press_while_too_small(edit self, key: Key, mods: Mods) {
  claim self == App { ..old self, dialog: @dialog, has_quit: @has_quit }
  claim if (old self).is_fresh_win() { @is_fresh_win() }

  // Work is only lost by answering y to the question.
  claim if @has_quit and not old @has_quit and @has_unfinished_work() {
    old @dialog is some(:quit) and key is :char('y') and mods is :plain
  }

  match (@dialog, key, mods) {
    (some(:quit), _, :plain) => @press_in_dialog(:quit, key)
    (some(:quit), _, _) => @dialog = none
    (_, :char('q'), :plain) => {
      @dialog = none
      @ask_or_quit()
    }
    else => {}
  }
}

// Once a box is solved, its century plays through once, unless a key stops it.
pub fn App.is_replaying(self) -> Bool {
  @notice is some(:solved) and @game.era < @game.puzzle.shoebox.last_era()
}

pub fn App.advance_replay(edit self) {
  claim @game.puzzle == old @game.puzzle and @is_fresh_win() == (old self).is_fresh_win()

  @game.go_to_era(@game.era + 1)
}

fn App.dispatch(edit self, key: Key) {
  // A key that changes the answer leaves nothing in hand, and no dialog open.
  claim @game.puzzle == old @game.puzzle or (@game.held is none and @dialog is none)

  if @dialog is some(dialog) { return @press_in_dialog(dialog, key) }
  match key {
    :char('q') => @ask_or_quit()
    :char('?') => @dialog = :help
    :char('n') => @dialog = :new_box
    _ if @game.held is not none => @press_while_holding(key)
    :left => @game.go_to_era(@game.era - 1)
    :right => @game.go_to_era(@game.era + 1)
    :up => @game.select(@game.selected - 1)
    :down => @game.select(@game.selected + 1)
    :char('u') => @game.undo()
    _ if @screen is :record => @press_in_record(key)
    :char('<' | ',') => @game.move_sketch(-1)
    :char('>' | '.') => @game.move_sketch(1)
    :char('h') => @give_hint()
    :char('r') => @open_record()
    _ if @screen is :desk => @press_on_desk(key)
    :tab | :enter | :escape => @screen = :desk
    else => {}
  }
}

fn App.ask_or_quit(edit self) {
  if @has_unfinished_work() { @dialog = :quit } else { @has_quit = true }
}

// Any key that isn't one of its choices closes a dialog.
fn App.press_in_dialog(edit self, dialog: Dialog, key: Key) {
  @dialog = none
  match dialog {
    :help => {}
    :quit => @has_quit = key is :char('y')
    :new_box => {
      if key is :char(typed) and Level.all.get(Int(typed) - Int('1')) is some(level) {
        self = App.new(level, random_box())
      }
    }
  }
}

fn App.press_while_holding(edit self, key: Key) {
  match key {
    :left => @game.carry(0, -1)
    :right => @game.carry(0, 1)
    :up => @game.carry(1, 0)
    :down => @game.carry(-1, 0)
    :enter | :char(' ') => @game.put_down()
    :escape => @game.put_back()
    else => {}
  }
}

fn App.press_on_desk(edit self, key: Key) {
  match key {
    :enter => @game.pick_up()
    :char(' ') => @game.toggle_era()
    :char('f') => @game.fit_years()
    :char('x') | :delete | :backspace => @game.remove()
    :tab => @screen = :gallery
    else => {}
  }
}

fn App.open_record(edit self) {
  if not @game.puzzle.is_solved() { fail Refusal.not_solved }
  @screen = :record
}

fn App.press_in_record(edit self, key: Key) {
  match key {
    :char('s') => @reply(:stood)
    :char('a') => @reply(:absent)
    :char('c') => @reply(:unsettled)
    :enter => @swap_street()
    :char(' ') => @swap_year()
    :char('r') | :tab | :escape => @screen = :desk
    else => {}
  }
}

fn App.reply(edit self, said: Truth) {
  @record.reply(@game.puzzle, @game.building(), @game.era, said)
}

fn App.selected_piece(self) -> Placement {
  @game.puzzle.plan.find(@game.building()) else panic("a right answer has every piece")
}

// Only the plan has changed, and if the box was solved, it still is.
spec fn App.is_swapped_from(self, before: App) -> Bool {
  self == App { ..before, game: @game, notice: @notice }
    and @notice is some(:swapped(_))
    and (@game.era, @game.selected) == (before.game.era, before.game.selected)
    and (if is_in_play(before.game.puzzle) { is_in_play(@game.puzzle) })
    and (if is_won(before.game.puzzle) { @game.puzzle.is_solved() })
}

fn App.swap_street(edit self) {
  claim if fails { self == old self } else { @is_swapped_from(old self) }

  own = @selected_piece()
  rival =
    record.on_next_street(@game.puzzle, own) else fail Refusal.only_street(own.building, own.street)
  @swap_for(rival)
}

fn App.swap_year(edit self) {
  claim if fails { self == old self } else { @is_swapped_from(old self) }

  if @record.find(@game.building(), @game.era)?.truth != :unsettled { fail Refusal.not_unsettled }
  rival = record.the_other_way(@game.puzzle, @selected_piece(), @game.era)
    else panic("right answers differ on a year that's marked ~")
  @swap_for(rival)
}

fn App.swap_for(edit self, take rival: Plan) {
  proved require can_be_given(rival, @game.puzzle.pieces, @game.puzzle.shoebox.sketches.size)

  @notice = :swapped(rivals.buildings_changed(@game.puzzle.plan, rival))
  @game.swap_answer(rival)
}

// Turns to the sketch and the building that the hint is about.
fn App.give_hint(edit self) {
  hint = hints.find(@game.puzzle, @game.era) else return
  @game.go_to_era(hint.era)
  @game.select(@game.puzzle.pieces.find(hint.building) else panic("a hint is about a piece"))
  @notice = :hint(hint)
}
