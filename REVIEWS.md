# Reviews

## 2027-01-07, at 8ca5fd9
I ran the built program at 80 by 24. I tried `g` twice, with undo, on a guess, beside a waiting shot and with a log missing. I also tried kills, a closed terminal, changed clocks, a corrected log, odd text, and a restart with 2,000 children. 300 sessions of random keys, log edits and resizes gave no panic, no shot matched twice and no forgotten child. On 3,600 made-up days at 18 paces, I compared `g`'s matches with who was really in each shot.

Unless it says otherwise, class A is Ann and Bo, with cards 1 and 2, and class B is Hal and Ivy, with cards 8 and 9.

### Bugs, worst first
**1. With a slow photographer, the estimate is sure of a wrong difference. `g` then confirms photos for the wrong child, and typing the true difference blocks `a` and `g`.**
- Input: one class with cards 1 to 12, and two clocks that agree. The cards are scanned in order, 0, 65, 155, 230, 330, 398, 480, 590, 662, 757, 835 and 940 seconds after 09:00:00. Each child's two shots come 40 and 43 seconds after their card, but card 6's come after 6 and 9. They're numbered from 0001. Press `p` and `g`.
- Right: 0011 and 0012 go to card 6, or the monitor says that it's guessing and confirms nothing (rule 5). No scan was missed, early or late.
- Seen: "Camera about 0:35 ahead", and "Confirmed 24 shots. Marked 1 child for a retake. A is signed off." matches.csv gives 0011 and 0012 to card 5, and card 6 is on the retake list. If you type the true 0 first, it says "Typed 0:00 ahead? Logs say 0:35 ahead", and `g` confirms nothing.
- With everyone's shots at 20 and 23 seconds, it's sure of 0:15, and `a` and `g` refuse the true 0 too.
- How often: I made 100 days of 100 children, with 2 to 5 shots 2 to 8 seconds apart, and 10 to 40 seconds to the next card. The first shot came 25 seconds after the card on average (standard deviation 8, and at least 5). `g` confirmed a wrong shot on 24 days, and refused the true difference on 25. `a` confirmed no wrong shot. With a mean of 18 and a deviation of 4, neither fault came up.

**2. After a clock is put back, a child who has left gets a later child's photos, though the assistant does just what NOTES.md and `c` advise.**
- Input: the scan `09:00:00 1`, and the shots `09:05:08 0001` and `09:05:38 0002`. Type the difference `5:00`, split 0002 off for Bo, and finish A with `g`. The camera is now put right, so type `0`. Add the scans `09:05:28 8` and `09:06:00 9`, and the shots `09:05:40 0003`, `09:05:43 0004` and `09:06:08 0005`.
- Right: 0003 and 0004 are Hal's, 12 and 15 seconds after his card, and A stays `signed`. NOTES.md says to "confirm the earlier sittings, and then type in the new difference", and that was done. (README.md does advise against changing a clock at all.)
- Seen: Bo's split from five minutes before has both shots, and says `ready`. Hal has `no shots`, and A shows `recheck`. Either `a` or `g` on A confirms them for Bo, and Hal goes on the retake list.
- If the scanner is put back instead, it needs no split. Begin with the scans `09:05:00 1` and `09:05:33 2`, the shots `09:00:08 0001` and `09:00:41 0002`, and `-5:00`, and go on from `g` as above. Bo is then flagged as long, and the backward time is reported, but `g` confirms Hal's shots for him.

**3. If the results folder is removed while the monitor runs, nothing is saved again.**
- Input: the scan `09:00:00 1` and the shot `09:00:08 0001`. Confirm Ann and press `w`. Remove the results folder, and press `w` and `q`.
- Right: the three files are written. NOTES.md says that if decisions.json is removed, "the next decision, `w` or `q` writes it again", and the monitor made that folder itself.
- Seen: `NOT SAVED: "out/decisions.json": no such file or folder`, which stays unless somebody makes the folder by hand. `q` prints the decisions and exits with 1, and the next run starts with no matches. So it does warn, but the day's work is left only in the terminal.

**4. A child who isn't on the roster, and is scanned again after an empty sitting, can only be settled by a needless retake.**
- Input: a typed difference of 0, the scans `09:00:00 77`, `09:00:30 1`, `09:01:00 77` and `09:01:30 2`, and the shots `09:00:38 0001`, `09:01:08 0002` and `09:01:38 0003`. Press `g` in the roll call of "Not on roster".
- Right: 0002 is confirmed, and the class is signed off. NOTES.md says that "a card with no shots stops being flagged when its child has shots in another sitting".
- Seen: 0002 is confirmed, but the empty sitting stays `! unknown card`. Every `g` or `f` says "Can't sign off: 1 unsettled, starting with Card 77", and Enter says that there's nothing to confirm. `r` clears it, but puts a photographed child in retakes.csv.

### Gaps for the owner to decide
I saw each of these. README.md or NOTES.md names them, or the ticket allows them.

1. **Should `g` mark anybody, or sign off, on a guess?** On the demo, type `-3:08`, mark Hugo absent and press `g`. It marks 8 children. Clear the difference and press `g` again, and 1A is signed with 7 children in retakes.csv who have confirmed photos. With `-3:08:00`, it says "Confirmed 0 shots. Marked 9 children for a retake. 1A is signed off." Only the top line then says why, though NOTES.md has `g` say it.
2. **Should a mark that `g` made stay once the child has shots?** It does if their shots were held up, even when `g` was pressed while the camera's log was reported missing. It also does if their only shot waits in the sitting before: with Bo's card at 09:00:30 and his shot at 09:00:29, `g` marks him, and after `]` and another `g` he's in both lists.
3. **Should `g` confirm a long sitting that's followed by an empty one?** That's how a late scan looks, and README.md doesn't warn of it. With Ann's card at 09:00:00, Bo's shots at 09:00:38 and 09:00:41, and his card at 09:00:48, `g` confirms his shots for Ann, marks him, and signs off.
4. **Should `g` confirm a shot that comes long after the class was signed off?** Hal's scan is missed 20 minutes after A has left, so A shows `recheck`. `g` there confirms Hal's photo for Bo, and leaves 0 to check.

## 2027-01-07, second review, at b14797f
The code hasn't changed since the review above, so I looked elsewhere, with the built program at 80 by 24 and the same two classes. I tried changing a split afterward, a clock that changes under a typed difference, a scan between two keys, held and pasted keys, 25 odd rosters, odd times and 10,000 damaged lines. I also tried logs and results that were cut short, replaced, linked or unwritable. On 300 made-up days of 100 to 500 children, some with clock drift or staff photos that have no card, the estimate was sure and `a` confirmed no wrong shot.

### Bugs, worst first
**1. Once a difference has been typed, the main screen never reports a changed clock, and `a` confirms photos for the wrong children.**
- Input: cards 1 to 50 in class A, and 51 to 100 in B. Type the true `0` before the first scan. Card 1 is scanned at 09:00:00, and card n + 1 comes 25 + (n² mod 31) seconds after card n. Shot n comes 8 seconds after card n. Finish A with `g`. The camera's clock is then put forward by 60 seconds, without the assistant knowing. Add B's lines, and press `a`.
- Right: the monitor warns, and `a` confirms nothing (rule 5). NOTES.md says that the estimate stays a guess if part of the day fits another difference, and README.md says that with 50 children on each side, a change is "missed on at most 2 of 144 made-up days". README.md does say that a typed difference is trusted while the estimate isn't sure. But this one was typed before the change, as README.md suggests for the first children, and nothing tells the assistant to type a new one.
- Seen: the top line says "Camera 0:00 ahead, set by hand" all day, and `l` says "There are none." There are 33 ordinary flags, but `a` confirms 17 shots, all for the wrong child, starting with 0051 for card 52. The monitor has noticed the change, but says so only inside `c`. With nothing typed, the top line warns from card 74 on, and `a` refuses.
- How often: I made 50 days of 100 children, with 2 to 4 shots each and that change halfway. With `0` typed, `a` confirmed wrong shots on all 50, with a median of 34. With nothing typed, it confirmed no wrong shot. Putting the camera back by 60 seconds was as bad.

**2. Discarding a split's only confirmed shot silently takes the split away, and the child's other photos go to the child before.**
- Input: a typed difference of 0, the scan `09:00:00 1` and the shot `09:00:08 0001`. It's Bo who sat down, so split at 0001 for him. Add the shots `09:00:12 0002` and `09:00:15 0003`, and the scan `09:00:40 8`. Bo's sitting now has all three. He blinked in 0001, so press `x` on it. Select class A, and press `a`.
- Right: 0002 and 0003 are still Bo's, and Ann is still flagged for having no shots. `x` is only meant to discard one shot.
- Seen: the message is just "Shot 0001 is discarded." Bo's sitting is gone, Ann's has his two shots and says `ready`, and there's 0 to check. matches.csv gives both to Ann. She was never photographed, but isn't on the retake list, and Bo is there as `card not scanned`.
- It also keeps `g` from marking a child who has only discarded shots, as the ticket's step 2 asks. Begin with the scan `09:00:00 1`, the shots `09:00:08 0001` and `09:00:40 0002`, and Bo marked absent. He came late, so split 0002 off for him, discard it, and press `g`. It marks nobody and signs A off, and retakes.csv calls Bo `absent`.

**3. After the results folder is replaced by a copy, a second monitor can start in it, and confirmed matches are lost.**
- Input: a typed difference of 0, and cards 1, 2, 8 and 9 scanned 30 seconds apart, each with a shot 8 seconds later. Press `w`. With the monitor still running, rename `out` to `old`, and copy `old` to `out`. Start a second monitor with the same arguments, finish B with `g`, and quit. In the first, finish A with `g`, and quit.
- Right: the second refuses to start, as NOTES.md says, and as it does before the folder is replaced.
- Seen: both say "Saved 2 matched shots" and exit with 0. B's matches are gone, and Hal and Ivy are on the retake list.

### Gaps for the owner to decide
I saw each of these. The first five have a typed difference of 0.

1. **Should it warn when the scanner's log loses lines?** It does when the camera's loses a decided shot. With bug 3's logs, finish A and then empty the scanner's log. No problem is reported, A shows `recheck`, and `g` confirms Hal's and Ivy's photos for Bo.
2. **Should a scan move the selection off a class that was chosen by hand?** It does while "(next card)" is selected. With Hal in the chair, press Tab and choose A. If Ivy's card is scanned just before `p` and `g`, they sign off B instead, and mark Ivy for a retake.
3. **Should `g` mark a child whose shot was skipped?** With bug 3's logs, but before Ivy's shot, finish A. Then start a new camera log with only `09:01:38 0001`. That's reported, but `g` on B marks Ivy for a retake, and Hal too, whose line was lost.
4. **Should a no-break space be trimmed from the roster, as a space is?** With one after Bo's class, there are two classes that both show as A. If his scan is missed, `g` confirms his photo for Ann and signs her A off. A composed and a decomposed `é` also make two classes.
5. **Should a second `x` on a shot leave something to undo?** After `x`, `x` and `u`, it says "Undone.", and the shot is still discarded.
6. **Should a class's name have more room?** "Reception Red" and "Reception Blue" both show as "Receptio…" in the list that says which class may leave.
