// What `App.press` promises of every key, by comparing the app before and after it. Nothing here
// runs.
part of app

spec fn notice_is_true(before: App, after: App) -> Bool {
  (was, now) = (before.game, after.game)
  match after.notice {
    none => true
    some(:refused(_)) => now == was
    some(:solved) => now.puzzle.is_solved()

    // The caption that's shown beside a hint is the one for its building and sketch.
    some(:hint(hint)) => if is_in_play(was.puzzle) {
      hint.is_true(now.puzzle)
        and (now.building(), now.era) == (hint.building, hint.era)
        and hint.agrees_with_caption(now.puzzle)
    }

    // A swap leaves the box solved, and the record open where it was.
    some(:swapped(_)) => if is_won(was.puzzle) {
      now.puzzle.is_solved()
        and after.screen is :record
        and (now.era, now.selected) == (was.era, was.selected)
    }
  }
}

// The box has been solved, and the player hasn't pressed a key at the game since. A window that's
// too small may have opened the quit question meanwhile.
spec fn App.is_fresh_win(self) -> Bool {
  @notice is some(:solved)
    and @screen is :desk
    and @game.held is none
    and @dialog is none | some(:quit)
}

// The first key after a win never changes the answer or picks up a piece, unless it's u.
spec fn win_is_kept(before: App, key: Key, after: App) -> Bool {
  wins = after.game.puzzle.is_solved() and not before.game.puzzle.is_solved()
  follows_win = before.is_fresh_win() and key is not :char('u')
  (if wins { after.is_fresh_win() })
    and (if follows_win {
      after.game.puzzle == before.game.puzzle and after.game.held is none
    })
}

spec fn screen_suits_answer(before: App, after: App) -> Bool {
  (was, now) = (before.game.puzzle, after.game.puzzle)

  // The gallery doesn't show the plan, so a key that changes it ends on the desk, unless it was
  // pressed in the record.
  shows_plan = after.screen is :desk or (after.screen is :record and before.screen is :record)
  (if now.plan != was.plan { shows_plan })
    and (if now != was { after.game.held is none and after.dialog is none })
    and (if after.screen is :record { now.is_solved() })
}

// Replies are only lost by opening a new box, and a key that adds one gives it the truth.
spec fn replies_are_kept_and_exact(before: App, after: App) -> Bool {
  (was, now) = (before.record.replies, after.record.replies)
  is_new_box = before.dialog is some(:new_box) and not after.game.has_moves()
  (was.is_prefix_of(now) or is_new_box)
    and if is_won(before.game.puzzle) {
      every reply in now {
        was.has(reply) or reply.truth.is_exact(after.game.puzzle, reply.building, reply.era)
      }
    }
}

// The rest is what `App.perform` promises, which those proofs rely on.
spec fn App.offers(self, action: Action) -> Bool {
  match action {
    :swap_street | :swap_year => @screen is :record
    :open_box(_) => @dialog is some(:new_box)
    else => true
  }
}

// Which actions can change the answer, and how they leave the screen and the hand if they do.
spec fn keeps_to_its_kind(before: App, action: Action, after: App) -> Bool {
  is_same_answer = after.game.puzzle == before.game.puzzle
  is_same_view = after.screen == before.screen and after.dialog == before.dialog
  match action {
    :move(_) | :swap_street | :swap_year =>
      is_same_view and (is_same_answer or after.game.held == before.game.held)
    :undo | :put_down => is_same_view and (is_same_answer or after.game.held is none)
    :open_box(_) => after.screen is :desk and after.dialog is none and after.game.held is none
    else => is_same_answer and if before.game.held is none { after.game.held is none }
  }
}
