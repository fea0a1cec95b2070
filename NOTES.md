# Notes

## Rules that must always hold
1. No shot is assigned to two children.
2. Deciding a shot never changes another that only shares its number, and discarding one never changes which child another is listed under.
3. A shot too close to a card change waits for a person to decide.
4. A confirmed match moves only when the assistant moves it, whatever happens to the logs, the clock difference or the shot's number.
5. The top line warns whenever the clock difference is a guess, and then `a` and `g` confirm nothing and `g` marks nobody. It's always a guess while the estimate is sure, and more than 10 seconds from both the difference in use and any estimate that the assistant overruled.
6. No child is forgotten: each one has a confirmed shot or is on the retake list.
7. A child who has a sitting is never called absent, on the screen or in `retakes.csv`.
8. A class never shows `signed` while one of its children has an undecided shot, or has no confirmed shot and is neither absent nor marked for a retake.
9. Marking an absence or signing off changes no shot's decision, and takes nobody off the retake list.
10. `g` changes nothing in another class, and no shot that's already confirmed or discarded. It never marks anybody absent. One `u` takes back all that one `g` did, and nothing else.
11. What the assistant has decided is still there after a crash or a restart.

## Other rules
- A sitting is also long if its first shot comes more than twice the pause limit after its card.
- The pause limit follows the pace unless `--pause` is given, even though that costs some needless flags in a slow class that's next to a quick one.
- A shot that nobody confirmed isn't saved as a match. A child who has only such shots goes on the retake list as "shots not confirmed".
- A shot also waits if it comes before the first card, or is in a run of shots that a card change falls inside. A run's shots are at most twice the margin apart.
- A sitting can't be confirmed while one of its shots waits. A shot that arrives after its sitting was confirmed needs confirming too.
- The pace at a sitting is the median of the 12 changes of child before it or the 12 after, whichever is quicker. It isn't used until there have been 5.
- Scanning the same card twice in a row is one sitting.
- The latest card isn't flagged for having no shots, or confirmed by `a`, until the `--long` time has passed.
- A card with no shots stops being flagged when its child has shots in another sitting, or is marked for a retake.
- A child who's marked for a retake stays on that list until unmarked, even if their card leaves the log, and keeps any confirmed shots.
- An absence is kept while a sitting overrides it, and counts again if the sitting goes. A child who's both absent and marked for a retake stands as `retake`, but still leaves "to go" and is offered last in a split.
- A card that's marked absent stays on the retake list until unmarked, even if it isn't on the roster.
- A sign-off goes by the class's name, so it also covers a child who joins the class later. It can't be taken back by `f` while the class shows `recheck`.
- If the roll call's selected child leaves "Not on roster", the first child is selected. If nobody is left, the roll call stays open and says so.
- Apart from the pair that it leaves, `g` doesn't wait for the child in the chair. It confirms the shots that they have so far, or marks them for a retake if they have none in any sitting. That mark stays if their shots arrive later.
- `g` marks a child whose only shot is held up, was skipped or waits just before their card, and the mark stays.
- `g` leaves a shot that waits, and confirms the sitting's others. So the child stays open, and there's no new sign-off.
- If somebody is not seen and the difference is a guess too, `g` gives the first as its reason.
- For the pair that `g` leaves, a sitting counts as long even while it says `decide`, and the child with no shots may still be in the chair.
- In "Not on roster", `g` confirms the sittings that are flagged as unknown cards.
- A shot that waits between two classes only holds back the class of the sitting that lists it, though `[` or `]` could give it to the other.
- A discarded shot counts toward a pause in the roll call, as it does for the `┆` in the strip of shots.
- Of two equal pauses, the earliest is the one that was shot first, whatever the roster's order.
- A card that isn't on the roster is flagged, and goes in a class called "Not on roster". Cards are compared as text, so 07 isn't 7.
- The search in the split dialog and after `/` ignores case and accents, in the names and in what's typed. Names are shown and saved as the roster has them.
- A split confirms the selected shot, and those that follow without a long pause, for the chosen child. Later undecided shots are only suggested for them.
- A split stays while it has a shot that was confirmed for it, even one that's since been discarded. So does a scan that had already left the log. `o`, `u`, `[`, `]` or another split of those shots can take the last one away, and `[` and `]` say so if that removes a split.
- One clock difference applies to the whole day. If part of the day fits another, or a log goes back and covers the same time again, the estimate stays a guess. After a device's clock is changed, confirm the earlier sittings, and then type in the new difference, since it applies to every sitting that isn't confirmed. A typed difference stays until it's cleared.
- The warning that a clock changed after a difference was typed stays even if the estimate stops showing the change, and `u` doesn't clear it by going back to an earlier difference. If the logs also dispute the difference, the top line shows that instead.
- A difference counts as typed after a change only if the estimate showed the change at that moment. Otherwise, as with one that an earlier version saved, the warning can come again.
- Only the latest overruling counts. Typing the same difference again while it isn't disputed keeps that overruling, and `u` takes one back.
- Times have no dates. Either clock may pass midnight, but the day has to end within 12 hours of the first scan.
- A log's blank lines and lines that begin with # are ignored. A damaged line is skipped and reported, and a last line isn't read until it has its line ending.
- A line's 60 seconds are measured from the shots with its number, the shorter way around the clock, and not from lines that were skipped. A decided shot is never the one that's skipped, wherever its line is. A discarded shot counts as decided.
- The first repeat that `l` gives goes by the order of the log, or by camera time if the log has lost a decided shot. Any other problem is shown ahead of it on the main screen.
- A log that's missing is reported, ahead of any other problem, and waited for. One that's rewritten is read afresh, but confirmed matches stay. The roster is read only at the start.
- Undo goes back to when the program was started.
- Both lists are also saved after Ctrl-C or a signal. They're saved one after the other, so after a crash, save again.
- If `decisions.json` is removed or changed while the monitor runs, the next decision, `w` or `q` writes it again.
- A results folder that's moved away or replaced is treated as one that was removed. Saving in its replacement fails if that holds decisions other than this monitor's last save, even once the monitor that made them has quit. Moving that folder away lets the save through.
- A failed save is shown and tried again. If the last one fails, the decisions are printed.
- It refuses to start if another monitor has the results folder, the saved decisions are damaged, there's a `matches.csv` without them, a result would replace an input, or the two logs are one file, by whatever paths. If they only turn out to be one file later, that's reported, and neither is read until they differ.
