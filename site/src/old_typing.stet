// Keeps what a member typed from replacing a correction that was made meanwhile.
import calls { CallError, Seen }
import ../../src/entries { Snapshot }

// The screen follows changes, but an open field's saves go by the answer as it was when the field
// opened. So if that has changed, the next save is refused. Only then does this move on to what's
// `shown`, so that a second press can go ahead.
//
// `calls.deciding_on` won't do here, since it forgets a change after a sign-in or a long pause.
pub helper guard(shown: Snapshot) {
  var original = shown
  var is_refused = false

  // This waits for both a refusal and the change that caused it, which can come in either order.
  task move_on {
    restart on shown, @is_refused

    if @is_refused and shown != @original { (@original, @is_refused) = (shown, false) }
  }

  // Gives `save` the answer that it may replace, and notes if it's refused as out of date.
  pub fn attempt(save: fn(Seen<Snapshot>) fails CallError) {
    // allow(unchecked-edit): only a refusal lets `original` change.
    seen = Seen.of(@original)
    await save(seen) catch refusal {
      // If this has moved on during the wait, the refusal mustn't excuse a later change as well.
      if refusal.code == "changed_elsewhere" and seen.value == @original { @is_refused = true }
      fail refusal
    }
  }
}
