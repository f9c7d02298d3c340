// Connects a player to the caller.
import sockets { SignalQueue }
import ./caller { Caller, short_patience }
import ./failure { Failure }
import ./pipe
import ./player { Player }
import ./recording { Ending }
import ./waiting

pub data Timing {
  settle: Duration,   // how long the caller has to be quiet before the player settles a doubt
  timeout: Duration,  // how long it may be quiet when it's the caller's turn
}

pub fn play(
  edit player: Player,
  edit caller: Caller,
  signals: SignalQueue,
  timing: Timing,
) -> Ending {
  // A caller that keeps its input never loses a byte of it, however the replay goes.
  claim if old caller.keeps_input { waiting.read_arrived never called }
  claim never uses Net.read except [waiting.read_arrived, pipe.take_unread]

  // A conversation that has diverged never ends as if it had matched.
  claim if succeeds { player.divergence is none }
  claim if succeeds {
    last Player.next_act returned some(:end(ending)) and ending == result
  }

  claim never uses Player.hear except [listen]
  claim never uses Caller.send except [perform]

  loop {
    listen(edit player, edit caller, signals)
    ending = perform(edit player, edit caller)
    if ending is some(reached) {
      // Otherwise, a caller that would hang the real helper by not reading hangs this one too.
      patience = if player.has_unread_output { short_patience } else { caller.patience(reached) }
      caller.deliver(signals, patience)
    }

    // Whatever the caller does now comes after the recording's end, or is news to the player.
    cues = caller.take_cues()
    for cue in cues { player.notice(cue) }

    if player.divergence is some(report) {
      caller.deliver(signals, short_patience)
      fail Failure { message: report }
    }

    if ending is some(reached) { return reached }
    if cues.is_empty() { pause(edit player, edit caller, signals, timing) }
  }
}

spec fn chunks_read() -> Int {
  Caller.read.calls.count(call => call.result is some(:bytes(_)))
}

// Takes all the input that has arrived before replying, since it may rule some recordings out.
fn listen(edit player: Player, edit caller: Caller, signals: SignalQueue) {
  // The player hears just what has been read.
  claim before Player.hear(_, bytes) {
    last Caller.read returned :bytes(arrived) and arrived == bytes
  }

  claim before Player.hear(_, _) { Player.hear.calls.size < chunks_read() }
  claim Player.hear.calls.size == chunks_read()

  loop {
    arrival = caller.read()
    caller.collect(signals)
    for cue in caller.take_cues() { player.notice(cue) }
    match arrival {
      :bytes(bytes) => player.hear(bytes)
      :ended => player.notice(:close(:stdin))
      :nothing => return
    }

    if not player.is_listening() { return }
  }
}

// Does all that's due, and returns the ending if that's been reached.
fn perform(edit player: Player, edit caller: Caller) -> Ending? {
  // The caller is sent only what the player has just handed out.
  claim before Caller.send(_, sink, bytes) {
    last Player.next_act returned some(:write(due_sink, due)) and due_sink == sink and due == bytes
  }

  claim before Caller.close(_, stream) {
    last Player.next_act returned some(:close(due)) and due == stream
  }

  claim Caller.send.calls.size
    == Player.next_act.calls.count(call => call.result is some(some(:write(_, _))))
  claim if result is some(ending) {
    last Player.next_act returned some(:end(due)) and due == ending
  }

  while player.next_act() is some(act) {
    match act {
      :write(sink, bytes) => caller.send(sink, bytes)
      :close(stream) => caller.close(stream)
      :end(ending) => return ending
    }
  }

  none
}

// Waits for the caller, or tells the player that it has been quiet for long enough.
fn pause(edit player: Player, edit caller: Caller, signals: SignalQueue, timing: Timing) {
  is_undecided = player.is_undecided()
  allowed = if is_undecided { timing.settle } else { timing.timeout }
  left = allowed - (Clock.monotonic() - caller.last_activity)
  if left > 0s {
    var watch = caller.watch(true, player.awaited_closings())
    watch.limit_to(left)
    caller.wake(waiting.wait(watch, signals))
  } else if is_undecided {
    player.settle()
  } else {
    player.give_up(timing.timeout)
  }
}
