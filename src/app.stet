// The state of the interface, and how it carries out what a key asks for.
part promises

import extra/tui { Key, Mods }
import ./deal { BoxNumber, Level }
import ./fairness { can_be_given, is_in_play }
import ./game { Game, Refusal }
import ./hints { Hint }
import ./keys { Action, Mode, Move }
import ./plan { Placement, Plan }
import ./record { Record }
import ./rivals { is_won }

// A notice lasts until a key with no modifier is pressed with the game in sight. So Shift-Tab, say,
// leaves it showing.
pub type Notice = refused(Refusal) | hint(Hint) | solved | swapped(buildings_changed: Int)

// The desk has one sketch and the player's answer. The gallery has all of the sketches. The record
// is the desk, with a timeline of what the sketches prove.
pub type Screen = desk | gallery | record

pub type Dialog = help | new_box | quit

pub type Window = large_enough | too_small

pub data App {
  level: Level,
  number: BoxNumber,
  game: Game,
  record: Record = Record.new(),
  screen: Screen = :desk,
  dialog: Dialog? = none,
  notice: Notice? = none,
  has_quit: Bool = false,
}

pub fn App.new(level: Level, number: BoxNumber) -> App {
  claim is_in_play(result.game.puzzle)
  claim result.level == level
    and result.number == number
    and result.game.puzzle == deal.new_puzzle(level, number)

  App { level, number, game: Game.new(deal.new_puzzle(level, number)) }
}

// A random box has a short number, so that it's easy to note down.
pub fn random_box() -> BoxNumber { 1 + Random.below(9999) }

pub fn App.has_unfinished_work(self) -> Bool {
  (@game.has_moves() and not @game.puzzle.is_solved()) or @record.is_unfinished(@game.puzzle)
}

// In a window that's too small, only the quit question shows, and any other dialog waits.
pub fn App.dialog_in_sight(self, window: Window) -> Dialog? {
  if window is :large_enough or @dialog is some(:quit) { @dialog } else { none }
}

fn App.mode(self, window: Window) -> Mode {
  match (@dialog_in_sight(window), @screen) {
    (some(:help), _) => :help
    (some(:new_box), _) => :new_box
    (some(:quit), _) => :quit
    _ if window is :too_small => :too_small
    _ if @game.held is not none => :holding
    (none, :desk) => :desk
    (none, :gallery) => :gallery
    (none, :record) => :record
  }
}

// Every key comes here. Returns false for one that's left to the event loop, which quits on Ctrl-C
// and suspends on Ctrl-Z.
pub fn App.take_key(edit self, key: Key, mods: Mods, window: Window) -> Bool {
  // While the window is too small to show the game, all that a player can do is quit.
  claim if window is :too_small {
    self == App { ..old self, dialog: @dialog, has_quit: @has_quit }
  }

  claim if window is :too_small and (old self).is_fresh_win() { @is_fresh_win() }

  // There, work is only lost by answering y to the question.
  claim if window is :too_small and @has_quit and not old @has_quit and @has_unfinished_work() {
    old @dialog is some(:quit) and key is :char('y') and mods is :plain
  }

  match (key, mods, window) {
    (:char('c'), :ctrl, _) | (:char('z'), :ctrl, :large_enough) => return false
    (_, :plain, :large_enough) => @press(key)
    (_, :plain, :too_small) => @attempt(keys.action_for(@mode(window), key))

    // All that a key with a modifier can do is close a dialog.
    _ if @dialog_in_sight(window) is not none => @dialog = none
    (_, _, :large_enough) => return false
    (_, _, :too_small) => {}
  }

  true
}

// A key with no modifier, pressed with the game in sight.
pub fn App.press(edit self, key: Key) {
  claim if is_in_play(old @game.puzzle) { is_in_play(@game.puzzle) }
  claim notice_is_true(old self, self)
  claim win_is_kept(old self, key, self)
  claim screen_suits_answer(old self, self)
  claim replies_are_kept_and_exact(old self, self)

  action = keys.action_for(@mode(:large_enough), key)
  only_stops_replay = @notice is some(:solved) and action is :move(_)
  @notice = none
  if not only_stops_replay { @play(action) }
}

// Tries an action, and then turns to where its outcome can be seen.
fn App.play(edit self, action: Action) {
  (was_solved, plan_before) = (@game.puzzle.is_solved(), @game.puzzle.plan)
  @attempt(action)
  if @needs_desk(plan_before) { @screen = :desk }
  if @game.puzzle.is_solved() and not was_solved { @start_replay() }
}

// The gallery can't show a change to the plan, and only a solved box has a record.
fn App.needs_desk(self, plan_before: Plan) -> Bool {
  match @screen {
    :desk => false
    :gallery => @game.puzzle.plan != plan_before
    :record => not @game.puzzle.is_solved()
  }
}

// Once a box is solved, its century plays through once, unless a key stops it.
fn App.start_replay(edit self) {
  (@notice, @screen) = (:solved, :desk)
  @game.go_to_era(0)
}

pub fn App.is_replaying(self) -> Bool {
  @notice is some(:solved) and @game.era < @game.puzzle.shoebox.last_era()
}

pub fn App.advance_replay(edit self) {
  claim @game.puzzle == old @game.puzzle and @is_fresh_win() == (old self).is_fresh_win()

  @game.go_to_era(@game.era + 1)
}

fn App.attempt(edit self, action: Action) {
  @perform(action) catch reason { @notice = :refused(reason) }
}

fn App.perform(edit self, action: Action) {
  claim if is_in_play(old @game.puzzle) { is_in_play(@game.puzzle) }
  claim if fails { self == old self }
  claim if (old self).offers(action) {
    replies_are_kept_and_exact(old self, self)
      and if old @notice is none { notice_is_true(old self, self) }
  }

  claim keeps_to_its_kind(old self, action, self)

  match action {
    :move(move) => @make_move(move)
    :undo => @game.undo()
    :step_era(step) => @game.go_to_era(@game.era + step)
    :step_selection(step) => @game.select(@game.selected + step)
    :carry(streets_back, lots_right) => @game.carry(streets_back, lots_right)
    :put_down => @game.put_down()
    :put_back => @game.put_back()
    :give_hint => @give_hint()
    :show_desk => @screen = :desk
    :show_gallery => @screen = :gallery
    :show_record => @open_record()
    :reply(said) => @record.reply(@game.puzzle, @game.building(), @game.era, said)
    :swap_street => @swap_street()
    :swap_year => @swap_year()
    :show_help => @dialog = :help
    :offer_new_box => @dialog = :new_box
    :open_box(level) => self = App.new(level, random_box())
    :ask_or_quit => @ask_or_quit()
    :quit => @quit()
    :close_dialog => @dialog = none
    :nothing => {}
  }
}

fn App.make_move(edit self, move: Move) {
  match move {
    :move_sketch(step) => @game.move_sketch(step)
    :pick_up => @game.pick_up()
    :toggle_era => @game.toggle_era()
    :fit_years => @game.fit_years()
    :remove => @game.remove()
  }
}

fn App.ask_or_quit(edit self) {
  if @has_unfinished_work() { @dialog = :quit } else { @quit() }
}

fn App.quit(edit self) { (@dialog, @has_quit) = (none, true) }

fn App.open_record(edit self) {
  if not @game.puzzle.is_solved() { fail Refusal.not_solved }
  @screen = :record
}

fn App.selected_piece(self) -> Placement {
  @game.puzzle.plan.find(@game.building()) else panic("a right answer has every piece")
}

// Only the plan has changed, and if the box was solved, it still is.
spec fn App.is_swapped_from(self, before: App) -> Bool {
  self == App { ..before, game: @game, notice: @notice }
    and @notice is some(:swapped(_))
    and (@game.era, @game.selected) == (before.game.era, before.game.selected)
    and (if is_in_play(before.game.puzzle) { is_in_play(@game.puzzle) })
    and (if is_won(before.game.puzzle) { @game.puzzle.is_solved() })
}

fn App.swap_street(edit self) {
  claim if fails { self == old self } else { @is_swapped_from(old self) }

  own = @selected_piece()
  rival =
    record.on_next_street(@game.puzzle, own) else fail Refusal.only_street(own.building, own.street)
  @swap_for(rival)
}

fn App.swap_year(edit self) {
  claim if fails { self == old self } else { @is_swapped_from(old self) }

  if @record.find(@game.building(), @game.era)?.truth != :unsettled { fail Refusal.not_unsettled }
  rival = record.the_other_way(@game.puzzle, @selected_piece(), @game.era)
    else panic("right answers differ on a year that's marked ~")
  @swap_for(rival)
}

fn App.swap_for(edit self, take rival: Plan) {
  proved require can_be_given(rival, @game.puzzle.pieces, @game.puzzle.shoebox.sketches.size)

  @notice = :swapped(rivals.buildings_changed(@game.puzzle.plan, rival))
  @game.swap_answer(rival)
}

// Turns to the sketch and the building that the hint is about.
fn App.give_hint(edit self) {
  hint = hints.find(@game.puzzle, @game.era) else return
  @game.go_to_era(hint.era)
  @game.select(@game.puzzle.pieces.find(hint.building) else panic("a hint is about a piece"))
  @notice = :hint(hint)
}
