# Notes

## Open questions about the spec
- **May a pin move several settings at once?** A pin has to hold in every recommendation, and so do
  the dependencies, so it can't wait for them to move one at a time. We take "one setting at a time"
  to be about the governor's own changes. A pin takes effect at once, even during a measurement, and
  moves what its dependencies force. The governor then measures afresh before it changes anything.
- **What is a dependency?** We take it to be "this setting, at this level or above, needs that
  setting at that level or above". There's no way to say that two levels exclude each other.
- **Do the waits grow for ever?** They double up to `longest_wait`, which the caller can raise.
  Otherwise an hour in a heavy scene could hold quality down for an hour after it.

## Rules that must always hold
1. I'm never recommended a combination that breaks one of my dependencies or pins.
2. One slow frame never costs me quality, unless it's over the emergency limit.
3. Outside an emergency, one setting changes at a time, and its effect is measured before the next.
4. When frames are late, I lose the least value for the time that it saves, going by what was measured.
5. When there's room again, my quality comes back.
6. An upgrade that keeps failing is tried less and less often.
