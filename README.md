# Picture Day Match Monitor
On picture day, an assistant scans each child's name card while a photographer shoots, and their devices keep different times. This full-screen terminal program follows both logs, estimates the clock difference and gives each shot to a child. It shows each class's progress, and flags doubtful sittings while the class is still there.

```
 Picture Day  Camera about 3:08 ahead                               4 to check
╭ Classes ──────────────╮╭ Sittings ───────────────────────────────────────────╮
│1A     !1 ▒▒▒▒··  8/10 ││Time  Child              Class Shots State           │
│1B     !3 ▒▒▒▒▒·  9/10 ││09:02 Dev Patel          1A        0 ! no shots      │
╰───────────────────────╯│09:07 Kai Nakamura       1B        2 · ready         │
╭ 1B: 1 to go ──────────╮│09:08 Lena Novak         1B        5 ! long          │
│Mateo García           ││09:09 Omar Haddad        1B        0 ? decide        │
╰───────────────────────╯╰─────────────────────────────────────────────────────╯
╭ Lena Novak, 1B, card 1012 ───────────────────────────────────────────────────╮
│   0436     0437     0438   ┆ 0439     0440                                   │
│   +0:05    +0:08    +0:10  ┆ +0:40    +0:44                                  │
│ This took a long time. Was a card missed?                                    │
│ s split at this shot  ←→ shot  Enter it's all one child                      │
╰──────────────────────────────────────────────────────────────────────────────╯
```

## Try it
    stet build
    cp -r demo tmp/day
    tmp/main tmp/day/roster.csv tmp/day/scans.log tmp/day/shots.log tmp/day/results

1. `n` finds Dev, who has no shots. `r` marks him for a retake, and `a` confirms the rest of his class.
2. `p` calls the roll of 1A, and opens on Hugo, who's away. `b` marks him absent, `f` signs the class off, and Escape leaves.
3. `n` finds Lena's long sitting. Mateo's scan was missed, so `s` and Enter split it.
4. `n` finds a card that was scanned while Omar was still being photographed. `k` keeps one shot with him, `n` and `[` give him the other, and `a` confirms the class.
5. `w` saves the lists, and `q` quits.

To see it follow the logs, run `echo "09:19:30 1025" >> tmp/day/scans.log` in another terminal.

## Files
| Argument | What it holds |
|-|-|
| ROSTER | CSV with the columns `card`, `name` and `class` |
| SCANS | A line such as `09:00:26 1001` for each card, by the scanner's clock |
| SHOTS | A line such as `09:03:41 0412` or `09:03:41.250 IMG_0412.JPG` for each shot, by the camera's |
| RESULTS | A folder for this day. It gets `matches.csv` (confirmed shots), `retakes.csv` (who needs one, and why) and `decisions.json` |

**Start each day with empty logs.** They have no dates, so a shot that's left from an earlier day goes to whoever sat at that time today, and such a scan can be taken for the latest card. The two logs have to be different files, and a device that writes another format needs its output converted.

Decisions are saved within a quarter of a second, so after a crash, run the same command and carry on. If the results folder is removed, the next decision, `w` or `q` makes it again. If another monitor has taken it meanwhile, this one shows `NOT SAVED` and leaves that one's decisions alone. `--margin 3s`, `--long 45s` and `--pause 10s` set what counts as too close or too long.

## The roll call
A class may leave once it shows `signed`. `p` lists its children, and `/` finds one in any class and opens their roll call. Each row has the child's confirmed shots, their longest pause between two shots of one sitting, and the first of these standings that applies:

| Standing | What it means |
|-|-|
| `open` | One of their sittings says anything but confirmed, retake or other sitting |
| `retake` | They're marked for one |
| `done` | They have a confirmed shot |
| `absent` | They're marked absent |
| `not seen` | None of those |

A child who's open or not seen is *unsettled*.

| Key | What it does in the roll call |
|-|-|
| `b` | Mark or unmark the child as absent, unless they have a sitting |
| `r` | Mark or unmark them for a retake |
| `f` | Sign the class off, if nobody is unsettled, or take that back |
| `g` | Good to go: finish the class, as below |
| Enter | Go to their first open sitting, or else the shot after their longest pause, or else their latest sitting. If they have no sitting, go to the shot after the class's longest pause, where a missed scan may hide, ready for `s` |
| `u`, Escape | Undo, leave |

Absent children leave "to go", come last in a split, and are in `retakes.csv` as `absent`, unless they're marked for a retake. A latecomer's scan, or a split for them, overrides the mark at once. A child whose scan was missed looks just like one who's away, so ask before you press `b`.

`signed` takes the place of the class's bar, and locks nothing. While a child in that class is unsettled, it shows `recheck` and adds one to the number to check.

## Finishing a class
Once every child is accounted for, a long sitting was only a slow one. So `g` in the roll call refuses while anyone is not seen, and otherwise:

1. Confirms the shots of the class's open sittings, each for the child whose sitting it is, even if it's long or they're still in the chair.
2. Marks for a retake each child who has a sitting, but no shots, or only discarded ones.
3. Signs the class off, unless somebody is still unsettled. Then the first two steps stand, and it gives their number and the first one's name.

`g` leaves three things to you. Deal with them, and press it again:

- **A shot that waits.**
- **A long sitting that's directly followed by a child with no shots at all,** in any class. That's how a late scan or a wrong difference looks, so `g` confirms nothing in that sitting and doesn't mark the child. Split or confirm the sitting, or mark the child, and `g` finishes the other.
- **Every shot and mark while the clock difference is a guess,** or there's none yet. It then only signs off a class that's already settled. `c` sets the difference.

A mark stays until you unmark it. So with a difference typed, wait for the camera's log before you press `g`.

It works the same on a class that shows `recheck`, and changes nothing on one that shows `signed`. One `u` takes back all that it did. It never marks anybody absent, but it trusts your marks: if a child whose scan was missed is marked absent or for a retake, `g` confirms their shots for the child before them. It does that too if the missed child is in another class, so look at a long sitting that comes just before another class's.

## Missed scans
A missed scan shows only as a pause or a long sitting. A pause is flagged if it's over 10 seconds, or at least half the usual time from one child's last shot to the next one's first. If a child whose scan was missed sits down faster than that, their shots look like the previous child's, and `a` confirms them for that child. The same can happen if the previous child had no shots at all. On made-up days, about one missed scan in 500 raised no flag. `a` doesn't refuse a class with children to go, since somebody is often absent. So call the roll before the class leaves. `--pause` sets a fixed limit whatever the pace, so keep it below the quickest change of child.

## A new memory card
The camera may start its numbers again, so a shot is known by its number and its camera time together. A line that's more than 60 seconds from every earlier shot with its number is another shot. At 60 seconds or less, it's the same photo logged twice, and is skipped and reported. An identical line counts once.

So `matches.csv` may list a number twice, and whoever fetches the photos has to tell them apart by `camera_time`. `l` gives the time of the first repeat, and the message after `w` or `q` says when the matches repeat a number.

**Keep one log for the whole day.** If the log has lost a decided shot's line, an undecided line with that number may be the same photo with its time rewritten. So it's skipped and reported until the lost line is put back.

## Keys
| Key | What it does |
|-|-|
| ↑ ↓, ← →, Tab | Select a sitting, select a shot, switch to the classes |
| `n` | Go to the next flag, or else the roll call of the first class to recheck |
| Enter, `a` | Confirm the sitting, or all that are ready in the class |
| `[` `k` `]`, `x` | Give the shot to the previous, this or the next child, or discard it |
| `s` | Split the sitting at the shot. The split stays even if all its shots are discarded |
| `r`, `o`, `u` | Mark for a retake, reopen the sitting, undo |
| `p`, `/` | Call the roll of the class, find a child |
| `c` | Type in the clock difference |
| `l`, `?` | List the logs' problems, or the keys |
| `w`, `q` | Save the lists, or save them and quit |

The estimate comes from the rhythm of the two logs, and usually takes 10 to 25 children to become sure. It takes longer, or never does, if every child takes about as long. Until then sittings say `~ guess`, and you can compare the two clocks and press `c`. While the estimate isn't sure, what you type is trusted, so check its sign. Whenever the estimate is sure and more than 10 seconds from what you typed, the top line warns and shows both. Your difference then stays in use, but as a guess, so `a` and `g` confirm nothing. Shots that you confirmed before the warning came stay where they are, so check them. If your difference is right, type it again to overrule the logs. The warning then returns only if the estimate is sure, and more than 10 seconds from both yours and the one that you overruled. Clearing or changing your difference ends that.

**With a slow photographer, the estimate can be sure and wrong.** It takes the quickest children's first shots to come about 5 seconds after their cards, and looks no further than 30. If nearly everyone waits 40 seconds, it puts the camera 35 seconds too far ahead, and a quick child's shots go to the child before. `g` leaves that pair only if the quick child is left with no shots at all. So if first shots usually take more than about 15 seconds, compare the clocks and type the difference, twice if it's disputed.

Set the clocks before the first child, or leave them alone: one difference has to serve the whole day. A change in the first or the latest ten or so children is often missed, and `a` can then confirm wrong shots. When a change is noticed, the top line says so, even if you'd typed a difference before then. Yours stays in use, but as a guess, until you type one again, even the same one. **A second change isn't noticed** after that, since the monitor can only tell that a clock was changed, and not how often.

## What's proved
The proofs start from the roster, the log entries and the options as they were read, and from the action that a key calls. They end at the sittings and classes that the screen draws, and at the rows of the two lists. Two gaps run through the rules below:

- They go by the clock difference in use, which may be wrong even when the estimate is sure. So they don't prove that a shot shows the child that it's matched to.
- They know a child by their card. That a sitting or a saved row has that card's name and class, and that a roll call lists only its own class, is only tested.

The rules are:

- **No shot is assigned to two children.** No shot is listed twice in the sittings, or in the matches. The matches are exactly the confirmed shots, each with the card that it was confirmed for. Two lines with the same number, within 60 seconds of each other, are never both decided. Further apart, they can count as two shots, even if they're one photo.
- **No shot is lost.** Once a card has been scanned, every logged shot is in a sitting, or is skipped. It's only skipped if another line with its number is within 60 seconds, or the log has lost a decided shot with that number.
- **A shot too close to a card change waits.** A suggested shot is more than the margin after its card, and no other child's card comes between them or within the margin after it. Enter, `a` and `g` confirm only such shots. A split takes no shot that waits, apart from the one that you chose. A sitting with a shot that waits is flagged.
- **A confirmed match never moves unless you move it.** It's always listed under its own child, whatever happens to the logs or the clock difference. Only these keys can change a shot that's already confirmed or discarded:
  - `[`, `k`, `]` and `x` change only the selected shot, and not another with its number.
  - `o` reopens only the selected sitting's shots.
  - `s` takes shots from one sitting, even confirmed ones, and gives them only to the chosen child.
  - `u` brings back the decisions from before the last change.
- **A guess is never confirmed for a whole class.** The difference is a guess until the estimate is sure or you type one in. It's also a guess while the estimate is sure and more than 10 seconds from both what you typed and any estimate that you overruled. On a guess, no sitting is ready, `a` changes nothing, and `g` confirms nothing and marks nobody. That doesn't stop Enter or `s` from confirming shots, or `g` from signing off.
- **A changed clock makes a typed difference a guess,** once the estimate shows the change, unless the difference is recorded as typed after it. No later line in the logs ends that. That typing one makes the right record is only tested.
- **Only you overrule the logs.** An estimate is only overruled by `c`, with the same difference, while it disputes that. Typing another, or clearing it, ends the overruling, though `u` brings it back.
- **`x` takes no split away,** nor a sitting whose scan has left the log. That every other shot then stays in its sitting is only tested, on random days.
- **Enter confirms only the selected sitting,** and `a` only the ready sittings of the selected class.
- **No child is forgotten.** Each card that's on the roster, in the scanner's log or marked absent is in the matches or on the retake list, and each card that's marked for a retake is on the retake list.
- **A class only shows `signed` while its children are accounted for.** It has been signed off, and none of its children's sittings has an undecided shot. Each child has a confirmed shot, is marked for a retake, or is marked absent and has no sitting. In "Not on roster", that covers the cards that have a sitting. A skipped line, or a shot that waits in another class's sitting, doesn't hold a class back.
- **A child who has a sitting is never called absent,** in their standing or on the retake list, and `b` changes nothing for them.
- **`b` changes only that child's absence,** and `f` only that class's sign-off.
- **`g` keeps to its class.** It only confirms shots in that class's sittings, each for its own sitting. It only marks children whom the roll call lists, and unmarks nobody. It changes no absence and no other class's sign-off, and nothing at all if the roll call shows `signed` or a child who's not seen. One `u` brings back the decisions from just before it, and a `g` that changes none leaves nothing to undo.
- **Saved decisions read back as they were.** That's proved of their JSON. That the file is written, and is still there at the next start, is only tested. So is reading a file that an earlier version saved.

The proofs are about calls that return, so they don't rule out a crash, and they assume that the clock estimate returns. None of these rules relies on a check at run time.

## What's only tested
- **That a suggested shot really shows that child.** On 20 made-up days at each of four paces, with missed and early scans, `a` gave no shot to the wrong child. A missed scan can still get through, as "Missed scans" explains. At the quickest pace, 2 to 6 seconds from card to first shot, about a third of the sittings have a shot that waits.
- **The clock estimate,** on simulated days only. It's statistical, so "sure" isn't proved to be right: of 300 pairs of unrelated logs for a class, it took one for a match.
- **Noticing a changed clock.** That usually takes about 25 children on each side of the change, and with fewer, `a` can confirm wrong shots. With 50 on each side, it's missed on at most 2 of 144 made-up days. A change of under about 30 seconds is missed more often.
- Reading and following the files, which key calls which action, drawing the screen and writing the rows as CSV. The rules are checked after every step of random keys, log changes, clock changes, reused shot numbers and restarts.
- That a line more than 60 seconds from every shot with its number counts, though a skipped line is nearer, and that deciding a shot leaves its namesakes listed. Those are compared with a plain model.
- The rest of the roll call: its other standings, counts and pauses, where Enter and `n` go, who's "to go", and that a class does go back to `signed`. That last is compared with a plain model under random keys and log changes, which also check that marking an absence or signing off takes nobody off the retake list.
- That `g` confirms all that it should, leaves just the pairs, marks just the others of its class who have no shots, signs off just when everyone is settled, and leaves other classes' sittings as they were. Those are compared with a plain model. Its messages are tested by example. On 60 made-up days with late scans, never two in a row, it gave no shot to the wrong child.
- That the top line warns just when the difference is a guess. That's compared with a plain model, while a clock changes and differences are typed, overruled and undone, across restarts.
- The warnings about a removed split and repeated numbers, the search, and refusing one file as both logs.
- That a shot which is clear of doubt does get suggested, and that the keys do decide it, for the child that they name. So are the flags for long and empty sittings, and holding back a run of shots that a card falls inside.
- When decisions are saved and loaded, and that they outlast kills, power cuts, disk faults and a results folder that's removed, replaced or taken by another monitor. A day of 2,000 children and 10,000 shots starts in about a tenth of a second.
