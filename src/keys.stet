// What each key asks for, when it's pressed with no modifier. app.stet carries that out.
import extra/tui { Key }
import ./deal { Level }
import ./record { Truth }

// What has the keys: a dialog, a window that's too small, a piece in hand or a screen.
pub type Mode = help | new_box | quit | too_small | holding | desk | gallery | record

// The ways to start changing an answer on the desk. Right after a win, they only stop the replay.
pub type Move = move_sketch(step: Int) | pick_up | toggle_era | fit_years | remove

pub type Action =
  | move(Move)
  | undo
  | step_era(Int)
  | step_selection(Int)
  | carry(streets_back: Int, lots_right: Int)
  | put_down
  | put_back
  | give_hint
  | show_desk
  | show_gallery
  | show_record
  | reply(Truth)
  | swap_street
  | swap_year
  | show_help
  | offer_new_box
  | open_box(Level)
  | ask_or_quit
  | quit
  | close_dialog
  | nothing

pub table action_for(mode: Mode, key: Key) -> Action {
  // Any key that isn't one of its choices closes a dialog.
  :quit                      | :char('y')                          => :quit
  :new_box                   | :char(typed)                        => box_choice(typed)
  :help or :new_box or :quit | _                                   => :close_dialog

  _                          | :char('q')                          => :ask_or_quit
  :too_small                 | _                                   => :nothing

  _                          | :char('?')                          => :show_help
  _                          | :char('n')                          => :offer_new_box

  :holding                   | :left                               => :carry(0, -1)
  :holding                   | :right                              => :carry(0, 1)
  :holding                   | :up                                 => :carry(1, 0)
  :holding                   | :down                               => :carry(-1, 0)
  :holding                   | :enter or :char(' ')                => :put_down
  :holding                   | :escape                             => :put_back
  :holding                   | _                                   => :nothing

  _                          | :left                               => :step_era(-1)
  _                          | :right                              => :step_era(1)
  _                          | :up                                 => :step_selection(-1)
  _                          | :down                               => :step_selection(1)
  _                          | :char('u')                          => :undo

  :record                    | :char('s')                          => :reply(:stood)
  :record                    | :char('a')                          => :reply(:absent)
  :record                    | :char('c')                          => :reply(:unsettled)
  :record                    | :enter                              => :swap_street
  :record                    | :char(' ')                          => :swap_year
  :record                    | :char('r') or :tab or :escape       => :show_desk
  :record                    | _                                   => :nothing

  _                          | :char('<' | ',')                    => :move(:move_sketch(-1))
  _                          | :char('>' | '.')                    => :move(:move_sketch(1))
  _                          | :char('h')                          => :give_hint
  _                          | :char('r')                          => :show_record

  :gallery                   | :tab or :enter or :escape           => :show_desk
  :gallery                   | _                                   => :nothing

  :desk                      | :enter                              => :move(:pick_up)
  :desk                      | :char(' ')                          => :move(:toggle_era)
  :desk                      | :char('f')                          => :move(:fit_years)
  :desk                      | :char('x') or :delete or :backspace => :move(:remove)
  :desk                      | :tab                                => :show_gallery
  :desk                      | _                                   => :nothing
}

// The levels are numbered from 1.
fn box_choice(typed: Char) -> Action {
  :open_box(Level.all.get(Int(typed) - Int('1')) else return :close_dialog)
}
