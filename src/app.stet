// The state of the interface, and what each key does to it.
import extra/tui { Key }
import ./deal { BoxNumber, Level }
import ./game { Game, Refusal }
import ./hints { Hint }

// A notice lasts until the next key.
pub type Notice = refused(Refusal) | hint(Hint)

// The desk has one sketch and the player's answer. The gallery has all of the sketches.
pub type Screen = desk | gallery

pub data App {
  level: Level,
  number: BoxNumber,
  game: Game,
  screen: Screen = :desk,
  notice: Notice? = none,
  has_quit: Bool = false,
}

pub fn App.new(level: Level, number: BoxNumber) -> App {
  App { level, number, game: Game.new(deal.new_puzzle(level, number)) }
}

pub fn App.press(edit self, key: Key) {
  @notice = none
  @dispatch(key) catch reason { @notice = :refused(reason) }
}

fn App.dispatch(edit self, key: Key) {
  match key {
    :char('q') => @has_quit = true
    _ if @game.held is not none => @press_while_holding(key)
    :left => @game.go_to_era(@game.era - 1)
    :right => @game.go_to_era(@game.era + 1)
    :up => @game.select(@game.selected - 1)
    :down => @game.select(@game.selected + 1)
    :char('<' | ',') => @game.move_sketch(-1)
    :char('>' | '.') => @game.move_sketch(1)
    :char('u') => @game.undo()
    :char('h') => @give_hint()
    _ if @screen is :desk => @press_on_desk(key)
    :tab | :enter | :escape => @screen = :desk
    else => {}
  }
}

fn App.press_while_holding(edit self, key: Key) {
  match key {
    :left => @game.carry(0, -1)
    :right => @game.carry(0, 1)
    :up => @game.carry(1, 0)
    :down => @game.carry(-1, 0)
    :enter | :char(' ') => @game.put_down()
    :escape => @game.put_back()
    else => {}
  }
}

fn App.press_on_desk(edit self, key: Key) {
  match key {
    :enter => @game.pick_up()
    :char(' ') => @game.toggle_era()
    :char('x') | :delete | :backspace => @game.remove()
    :tab => @screen = :gallery
    else => {}
  }
}

// Turns to the sketch and the building that the hint is about.
fn App.give_hint(edit self) {
  hint = hints.find(@game.puzzle, @game.era) else return
  @game.go_to_era(hint.era)
  @game.select(@game.puzzle.pieces.find(hint.building) else panic("a hint is about a piece"))
  @notice = :hint(hint)
}
