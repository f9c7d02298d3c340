// Connects a player to the caller.
import sockets { SignalQueue }
import ./caller { Caller, short_patience }
import ./failure { Failure }
import ./pipe
import ./player { Player }
import ./recording { Ending }
import ./waiting

pub data Timing {
  settle: Duration,   // how long the caller has to be quiet before the player settles a doubt
  timeout: Duration,  // how long it may be quiet when it's the caller's turn
}

pub fn play(
  edit player: Player,
  edit caller: Caller,
  signals: SignalQueue,
  timing: Timing,
) -> Ending {
  // A caller that keeps its input never loses a byte of it, however the replay goes.
  claim if old caller.keeps_input { waiting.read_arrived never called }
  claim never uses Net.read except [waiting.read_arrived, pipe.take_unread]

  loop {
    listen(edit player, edit caller)
    ending = perform(edit player, edit caller)
    if ending is some(reached) { caller.deliver(signals, caller.patience(reached)) }

    // Whatever the caller does now comes after the recording's end, or is news to the player.
    cues = caller.take_cues()
    for cue in cues { player.notice(cue) }

    if player.divergence is some(report) {
      caller.deliver(signals, short_patience)
      fail Failure { message: report }
    }

    if ending is some(reached) { return reached }
    if cues.is_empty() { pause(edit player, edit caller, signals, timing) }
  }
}

// Takes all the input that has arrived before replying, since it may rule some recordings out.
fn listen(edit player: Player, edit caller: Caller) {
  loop {
    match caller.read() {
      :bytes(bytes) => player.hear(bytes)
      :ended => player.notice(:close(:stdin))
      :nothing => return
    }

    if not player.is_listening() { return }
  }
}

// Does all that's due, and returns the ending if that's been reached.
fn perform(edit player: Player, edit caller: Caller) -> Ending? {
  while player.next_act() is some(act) {
    match act {
      :write(sink, bytes) => caller.send(sink, bytes)
      :close(stream) => caller.close(stream)
      :end(ending) => return ending
    }
  }

  none
}

// Waits for the caller, or tells the player that it has been quiet for long enough.
fn pause(edit player: Player, edit caller: Caller, signals: SignalQueue, timing: Timing) {
  is_undecided = player.is_undecided()
  allowed = if is_undecided { timing.settle } else { timing.timeout }
  left = allowed - (Clock.monotonic() - caller.last_activity)
  if left > 0s {
    var watch = caller.watch(true, player.awaited_closings())
    watch.limit_to(left)
    caller.wake(waiting.wait(watch, signals))
  } else if is_undecided {
    player.settle()
  } else {
    player.give_up(timing.timeout)
  }
}
