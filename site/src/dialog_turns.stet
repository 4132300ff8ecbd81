// Only the dialog that was asked for last may open. So each one takes a turn as it's asked for, and
// one that has to wait for the server opens only if it's still its turn.
import widgets/dialog

var latest = 0

pub fn take_turn() -> Int {
  @latest += 1
  @latest
}

pub fn is_latest(turn: Int) -> Bool { turn == @latest }

// Asks before something that can't be undone.
pub fn confirm(title: Str, detail: Str, accept: Str) -> Bool {
  _ = take_turn()
  await dialog.confirm(title, detail, accept: accept, is_destructive: true)
}
