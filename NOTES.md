# Notes

## Open questions
- **What is the pause budget measured in?** The spec doesn't say. Here it's steps of work, and not time. A step copies one word or replays one logged write.
- **How are writers slowed?** Here they do some of the copier's work, and don't sleep, so a collection ends even if the copier's thread gets no time.

## Rules that must always hold
1. After a switch, everything that I can reach is as it was, field for field. No write is lost.
2. Reading never looks up where an object is going, and never waits for the copier.
3. An immutable object is never logged, and a field that I write many times waits in the log once.
4. A switch never pauses me for more than my budget, unless memory has run out.
5. If I keep writing faster than the copier replays, I'm slowed down, and the collection still ends.
6. I'm only told that memory has run out if what I can reach leaves too little room.
