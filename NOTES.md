# Notes

## Open questions about the spec
- **What if the same call was recorded twice, with different answers?** A helper with state can do
  that. Picking one would be a guess, so replay fails and names both recordings. Tests that need
  both answers use a folder for each.
- **What if one recording replies where another, so far the same, waits for more input?** Nothing
  but time can tell them apart. The stand-in waits for the caller to go quiet, and then follows the
  one that replies. If more input comes after all, it fails and doesn't change its mind.

## Rules that must always hold
1. I never get a reply before I've sent all the input that came before it in the recording.
2. It doesn't matter how my bytes are split across reads.
3. If I say something that no recording has, the stand-in fails and shows me where. It never guesses.
4. Recording never hangs a conversation that would have finished without it.
5. A recording is there whole or not at all.
6. The stand-in gives me the helper's exact bytes, and ends with its exit status or fatal signal.
