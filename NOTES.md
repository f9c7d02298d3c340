# Notes

## Open questions about the spec
- **May a UUID mark match a UUID that the recording spells out?** Today it may, since only marks are
  compared with each other. So a caller that sends the helper's UUID in place of one of its own
  isn't caught. Refusing that would break older `--vary uuid` recordings, which have a mark where
  the caller sent the helper's UUID back.
- **Should the end of input ever count as too early?** Today it does, so a caller that closes its
  input where the recording has a signal fails, and doesn't hang. But suppose that a helper leaves
  over 64 KB unread until it gets a signal. The recorder may then see the end only after that signal,
  while the stand-in sees it at once. Such a caller needs a `--settle` that's longer than its pause.
- **Is rule 4 worth repacking a pipe?** Today it is, so a caller can leave a full pipe unread until
  the exit. The price is that another process with bytes in the same stalled pipe, and more to write,
  has them reordered. Enlarging the pipe would be better, but Stet has no call for that.
- **Is rule 4 worth exiting ahead of unread output?** Today the recorder does after 5 s. So if the
  reader was only slow, the next command's output can come before the last of this one's. A caller
  that would hang the real helper by not reading also gets through, and so does its replay. The
  alternative is to hang some callers that finish without the recorder.
- **Should a recording that was made with `2>&1` serve a caller whose outputs are apart?** Today it's
  refused, since its errors can't be told from its output. That includes one that's made in a script
  whose log merges them, unless it says `--pipes`. The alternative is to give everything on stdout.
- **Should `--vary` mark a detail that output interrupted in the input?** Today it doesn't, so replay
  refuses a new value. That happens to typed input, and by chance to input of over 64 KB. Holding that
  output back until the detail is whole would work, but would hang a caller that waits for each echo.
- **On a socket, does the end of input count as closing the output?** Today it does, where a recording
  waits for `caller closes stdout`, so what follows can come early. Stet shows the two alike, and the
  alternative is to hang a caller that really closes the socket.
- **Should processes that the helper leaves behind be relayed to their end?** Today they get 1 s, and
  later output is lost without a word. Waiting would hang a caller whose helper starts a daemon.
- **Should a helper on pipes have its own process group?** Today it shares the recorder's, so that it
  can prompt on /dev/tty. The price is that it often gets a Ctrl-C twice. Nor is job control relayed:
  stopping just the recorder doesn't stop the helper, or the other way around.

## Rules that must always hold
1. I never get a reply before I've sent all the input that came before it in the recording.
2. It doesn't matter how my bytes are split across reads.
3. If I say something that no recording has, the stand-in fails and shows me where. It never guesses.
4. Recording never hangs a conversation that would have finished without it.
5. A recording is there whole or not at all.
6. The stand-in gives me the helper's exact bytes, and ends with its exit status or fatal signal.
7. If I use the wrong ID, I never get the reply that was recorded for the right one, however my bytes are split.
8. A call that's recorded as having no input never takes a byte of my input, and never waits for it.

## Other rules
Choosing and replaying:
- A helper is known by its file name. Its variables, working folder and files aren't recorded or matched.
- Each replay reads every `.rec` file in the folder, and fails if one is damaged.
- If the same call was recorded twice with different answers, replay fails and names both recordings. Tests that need both answers use a folder for each.
- If one recording replies where another, so far the same, waits for more input, the stand-in waits for the caller to go quiet, and then follows the one that replies. If more input comes after all, it fails and doesn't change its mind.
- Whether a call's recordings disagree about `no input` is judged after the arguments, the terminal and `merged outputs` have narrowed them. So a caller with a terminal still gets a `via terminal` recording in preference to a `no input` one.
- A caller with merged outputs gets the `merged outputs` recordings for its arguments, or the others if there are none.
- Replies that were due before a divergence are still given, as far as the remaining recordings agree.
- Input beyond a recording's end is a divergence if it has arrived when the last replies are due. The stand-in doesn't wait to see whether any comes.
- The end of input is accepted once all the input has come, even if the recording doesn't have it, unless it's too early.
- A signal or a closing that comes too early is a divergence once the caller has been quiet for the `--settle` time. The end of input can't be too early for a recording that lacks it and has `stdin ...` or `close stdin`, since the recorder couldn't have seen it.
- A signal that isn't in the recording is a divergence, and so is closing an output that the stand-in then has to write to.
- A reply repeats the latest mark with its label, of whatever kind. Marks of different kinds don't restrict each other, even if they share a label.
- UUIDs are compared as bytes, so the same one in upper case counts as another.
- A changed UUID or date diverges at its first wrong byte, and a UUID that another label has at its last.

Recording:
- With `--no-input`, the helper's input is a pipe that has already ended.
- For `--vary uuid`, the helper has said a UUID if it wrote it on either output, in either case, even inside a longer number.
- A detail that the caller said with output in the middle of it can't be marked there, and nor can a UUID next to a digit. So it's left unmarked everywhere.
- Unless they're merged, stdout and stderr are in the order that the recorder saw them. For writes that are close together, that may not be the helper's order.
- Likewise, if the caller's input, a signal and the closing of an output are close together, the helper may get them in another order. But input never overtakes a signal, in either mode.
- Signals are passed on and recorded. SIGWINCH and SIGCONT are only passed on, and replay ignores them. SIGCHLD and SIGTSTP act on the recorder itself, as do those that Stet can't catch: SIGKILL, SIGSTOP, SIGTTIN, SIGTTOU, SIGPIPE, SIGURG, SIGXFSZ, SIGABRT and the faults.
- With pipes, a signal that's sent to the whole process group may reach the helper twice.
- A stream that the helper closes is passed on 50 ms later, unless it has exited by then. After the exit, if the caller leaves one output unread for 2 s, the other is closed. If that's stderr, a failed save shows only in the exit status and `STANDIN_LOG`.
- The recorder exits once the last output has been unread for 5 s, and writes `unread output`. Replay waits as long as it takes, unless a recording that it started with has that line (2 s) or is `via terminal` (5 s).
- Output from processes that the helper leaves behind is relayed for 1 s after its exit.
- Nothing is saved if the recorder is killed or the helper can't start, which exits with 127 or 126 as in a shell. Nor is it after output that couldn't be written, as on a full disk, or a helper's death by signal 16, 32 or 33. Those exit with 125, like a failed save.
- The helper gets the caller's descriptors above 2. What it does with them isn't recorded, and in replay they stay open until the exit.
- The helper doesn't get variables whose names begin with `STET_`. It doesn't inherit the ignoring of SIGPIPE, or on a terminal, of any signal.
- In both modes, if the caller has sent a signal that stops programs, unread output holds up the exit for only 2 s.
- Whenever either mode exits ahead of its output, a /bin/dd is left behind to deliver that. On a terminal, those last lines may gain a CR.
- In both modes, if the last 8 KB or less of an output has had no room in its pipe for 500 ms, what's unread there is taken out and written again, tightly packed. That needs /proc and GNU's /bin/dd. Without them, rule 4 only covers a caller that leaves up to 56 KB unread until the exit. If another process is writing to the same pipe just then, its bytes may be reordered.

Terminals:
- Echo and line editing are part of the recorded output. Keys that are typed before the stand-in has started are echoed twice.
- In a `via terminal` recording, CR and LF in the input match each other.
- A caller with a terminal gets the `via terminal` recordings for its arguments, or the others if there are none.
- A change of window size is passed on, but isn't recorded.
- With `--pty` and no terminal, errors are part of stdout, and the end of input is a Ctrl-D every 250 ms.
- With pipes, what the helper does on /dev/tty isn't recorded.
- A background job doesn't read its terminal, and counts as having none.
