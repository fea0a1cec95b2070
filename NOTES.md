# Notes

## Open questions about the spec
- **What do the logs look like?** The spec doesn't say. Each line is a time of day and one word, a card or a shot number. Real devices may need their output converted.
- **Where do names and classes come from?** Progress needs to know who hasn't come yet, so there's a third input, a roster in CSV.
- **How close is too close, and how long is too long?** Within 3 seconds of a card change; over 45 seconds, or with a pause of over 10 (or 20 before the first shot). These are guesses, so each is an option.
- **Do matches that nobody confirmed get saved?** No. Their children go on the retake list as "not confirmed", since a wrong photo sent home is worse than a second look.

## Rules that must always hold
1. No shot is assigned to two children.
2. A shot too close to a card change waits for a person to decide.
3. A confirmed match never moves when the clock estimate changes, or when the logs do.
4. No child is forgotten: each one has a confirmed shot or is on the retake list.
5. The monitor says when it's only guessing at the clocks, and never confirms a guess in bulk.
6. What I've decided is still there after a crash or a restart.
