# Notes

## Rules that must always hold
1. No shot is assigned to two children.
2. Deciding a shot never changes another that only shares its number, and discarding one never changes which child another is listed under.
3. A shot too close to a card change waits for a person to decide.
4. A confirmed match moves only when the assistant moves it, whatever happens to the logs, the clock difference or the shot's number.
5. The top line warns whenever the clock difference is a guess, and then `a` and `g` confirm nothing and `g` marks nobody. It's always a guess while the estimate is sure, and more than 10 seconds from both the difference in use and any estimate that the assistant overruled.
6. No child is forgotten: each one has a confirmed shot or is on the retake list.
7. A child who has a sitting is never called absent, on the screen or in `retakes.csv`.
8. A class never shows `signed` while one of its children has an undecided shot, or has no confirmed shot and is neither absent nor marked for a retake.
9. Marking an absence or signing off changes no shot's decision, and takes nobody off the retake list.
10. `g` changes nothing in another class, and no shot that's already confirmed or discarded. It never marks anybody absent. One `u` takes back all that one `g` did, and nothing else.
11. What the assistant has decided is still there after a crash or a restart.

## Other rules
These add to SPEC.md and README.md.

### The files
- Either clock may pass midnight, but the day has to end within 12 hours of the first scan.
- A log's blank lines and lines that begin with # are ignored. A damaged line is skipped and reported, and a last line isn't read until it has its line ending.
- A log that's missing is reported, ahead of any other problem, and waited for. One that's rewritten is read afresh, but confirmed matches stay. The roster is read only at the start.
- A shot is known by its number and its camera time together. A line within 60 seconds of a shot with its number is skipped and reported, and an identical line counts once. That's measured the shorter way around the clock, and not from lines that were skipped.
- A confirmed or discarded shot is never the one that's skipped. If the log loses its line, that's reported, and undecided lines with its number are skipped until it's back.
- `l` gives the time of the first repeated number. That goes by the order of the log, or by camera time if the log has lost a decided shot. Any other problem is shown ahead of it on the main screen.
- A card that isn't on the roster goes in a class called "Not on roster". Cards are compared as text, so 07 isn't 7.

### The clocks
- One difference applies to every sitting that isn't confirmed. If part of the day fits another, or a log goes back and covers the same time again, the estimate stays a guess. It looks for a card's first shot no more than 30 seconds on.
- A typed difference stays until it's cleared, by typing nothing.
- The warning that a clock changed after a difference was typed stays even if the estimate stops showing the change, and `u` doesn't clear it by going back to an earlier difference. If the logs also dispute the difference, the top line shows that instead.
- A difference counts as typed after a change only if the estimate showed the change at that moment. Otherwise, as with one that an earlier version saved, the warning can come again.
- Only the latest overruling counts. Typing the same difference again while it isn't disputed keeps it, typing another or clearing it ends it, and `u` takes any of that back.

### Sittings
- Scanning the same card twice in a row is one sitting.
- A shot also waits if it comes before the first card, or is in a run of shots that a card change falls inside. A run's shots are at most twice the margin apart.
- A sitting can't be confirmed while one of its shots waits. A shot that arrives after its sitting was confirmed needs confirming too.
- A sitting is also long if its first shot comes more than twice the pause limit after its card.
- A pause is long if it's over 10 seconds, or at least half the pace, which is the usual time from one child's last shot to the next one's first. `--pause` sets a fixed limit in place of both.
- The pace at a sitting is the median of the 12 changes of child before it or the 12 after, whichever is quicker. It isn't used until there have been 5.
- The latest card isn't flagged for having no shots, or confirmed by `a`, until the `--long` time has passed.
- A card with no shots stops being flagged when it's marked for a retake, or if it's on the roster, when it has shots in another sitting.
- `a` doesn't refuse a class that has children to go. Enter and `s` confirm shots even on a guess.
- A split confirms the selected shot, and those that follow without a long pause, for the chosen child. Later undecided shots are only suggested for them.
- A split stays while it has a shot that was confirmed for it, even one that's since been discarded. So does a scan that had already left the log. `o`, `u`, `[`, `]` or another split of those shots can take the last one away, and `[` and `]` say so if that removes a split.
- The search in the split dialog and after `/` ignores case and accents, in the names and in what's typed. Names are shown and saved as the roster has them.

### The roll call
- Each row has the child's confirmed shots, and their longest pause between two shots of one sitting. A discarded shot counts toward a pause, as it does for the `┆` in the strip of shots.
- Enter goes to the child's first open sitting, or else the shot after their longest pause, or else their latest sitting. If they have none, it goes to the shot after the class's longest pause. Of two equal pauses, it takes the one that was shot first.
- If the roll call's selected child leaves "Not on roster", the first child is selected. If nobody is left, the roll call stays open and says so.
- A child who's marked for a retake stays on that list until unmarked, even if their card leaves the log, and keeps any confirmed shots.
- `b` marks or unmarks an absence, and refuses a child who has a sitting. A later scan or split overrides the mark, which counts again if that sitting goes.
- An absent child leaves "to go" and is offered last in a split. They're on the retake list, even if they aren't on the roster, as `absent` unless they're also marked for a retake.
- A sign-off goes by the class's name, so it also covers a child who joins the class later. It can't be taken back by `f` while the class shows `recheck`.
- A class that shows `recheck` adds one to the number to check, and `n` opens its roll call.
- A skipped line holds no class back. A shot that waits only holds back the class of the sitting that lists it, though `[` or `]` could give it to another.

### Finishing a class
- What `g` confirms and marks stands even if it can't sign off. It works the same on a class that shows `recheck`, and leaves nothing to undo if it changes nothing.
- `g` confirms the other shots of a sitting in which one waits, and the sittings of unknown cards. It marks a child who's still in the chair if they have no shots in any sitting, and aren't in a pair.
- For the pair that `g` leaves, a sitting counts as long even while it says `decide`, and the child with no shots may still be in the chair.
- On a guess, `g` still signs off a class that's already settled. If somebody is not seen too, it gives that as its reason.

### Saving
- A child who has only unconfirmed shots goes on the retake list as "shots not confirmed".
- Undo goes back to when the program was started.
- Both lists are also saved after Ctrl-C or a signal. They're saved one after the other, so after a crash, save again.
- If `decisions.json` is removed or changed while the monitor runs, or the results folder is removed, moved or replaced, the next decision, `w` or `q` makes it again.
- That save fails if another monitor has the new folder, or the folder holds decisions other than this monitor's last save. Moving it away lets the save through.
- If the last save fails, the decisions are printed.
- It refuses to start if another monitor has the results folder, the saved decisions are damaged, there's a `matches.csv` without them, a result would replace an input, or the two logs are one file, by whatever paths. If they only turn out to be one file later, that's reported, and neither is read until they differ.
