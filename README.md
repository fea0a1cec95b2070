# Picture Day Match Monitor
On picture day, an assistant scans each child's name card while a photographer shoots, and their devices keep different times. This full-screen terminal program follows both logs and estimates the clock difference. It gathers each card and its shots into a *sitting*, and flags the doubtful ones while the class is still there. It saves the matches that you confirm, and a list of who needs a retake.

```
 Picture Day  Camera about 3:08 ahead                               4 to check
╭ Classes ──────────────╮╭ Sittings ───────────────────────────────────────────╮
│1A     !1 ▒▒▒▒··  8/10 ││Time  Child              Class Shots State           │
│1B     !3 ▒▒▒▒▒·  9/10 ││09:02 Dev Patel          1A        0 ! no shots      │
╰───────────────────────╯│09:07 Kai Nakamura       1B        2 · ready         │
╭ 1B: 1 to go ──────────╮│09:08 Lena Novak         1B        5 ! long          │
│Mateo García           ││09:09 Omar Haddad        1B        0 ? decide        │
╰───────────────────────╯╰─────────────────────────────────────────────────────╯
╭ Lena Novak, 1B, card 1012 ───────────────────────────────────────────────────╮
│   0436     0437     0438   ┆ 0439     0440                                   │
│   +0:05    +0:08    +0:10  ┆ +0:40    +0:44                                  │
│ This took a long time. Was a card missed?                                    │
│ s split at this shot  ←→ shot  Enter it's all one child                      │
╰──────────────────────────────────────────────────────────────────────────────╯
```

## Try it
    stet build
    cp -r demo tmp/day
    tmp/main tmp/day/roster.csv tmp/day/scans.log tmp/day/shots.log tmp/day/results

1. Press `n` to find Dev, who has no shots. `r` marks him for a retake, and `a` confirms the rest of his class.
2. `p` calls the roll of 1A, and opens on Hugo, who's away. `b` marks him absent, `f` signs the class off, and Escape leaves.
3. `n` finds Lena's long sitting. Mateo's scan was missed, so press `s` and Enter to split it.
4. `n` finds a card that was scanned while Omar was still being photographed. `k` keeps one shot with him, `n` and `[` give him the other, and `a` confirms the class.
5. `w` saves 48 matched shots and 12 retakes in `tmp/day/results`, and `q` quits.

To see it follow the logs, run `echo "09:19:30 1025" >> tmp/day/scans.log` in another terminal before you quit.

## The assistant's day
### 1. Start the monitor
Start each day with empty logs, and leave both clocks alone from then on. The program takes four paths:

1. **The roster** is CSV with the columns `card`, `name` and `class`.
2. **The scanner's log** has a line such as `09:00:26 1001` for each card.
3. **The camera's log** has a line such as `09:03:41 0412` or `09:03:41.250 IMG_0412.JPG` for each shot. Keep the same log if a new memory card starts the numbers again.
4. **The results folder** is for this day alone.

A shot within 3 seconds of a card change waits for you to decide whose it is, and `--margin` changes that time. `--long 45s` and `--pause 10s` set how long a sitting, or a pause in one, may be. Keep `--pause` below the quickest change of child.

On the screen, `?` lists the keys, and `l` lists any problems in the logs.

### 2. Line up the clocks
The top line shows the clock difference. The estimate comes from the rhythm of the two logs, and usually takes 10 to 25 children to become sure. Until then sittings say `~ guess`, and you can only confirm one at a time. To get on sooner, compare the two clocks, press `c` and type the difference. Check its sign, since it's trusted while the estimate isn't sure.

What you typed stays in use, but becomes a guess if the top line gives either of these warnings:

- **"Logs say"** means that the estimate is sure, and more than 10 seconds from yours. Mend yours, or type it again to overrule the logs.
- **"A clock seems to have been changed"** can also come with nothing typed. Confirm the earlier sittings, and then type the new difference, even if it's the same.

Shots that you confirmed before a warning stay where they are, so check them.

### 3. Check the sittings
A sitting is flagged if it has no shots, a shot that waits or an unknown card. It's also flagged if it's long, since it may hide a child whose scan was missed.

| Key | What it does |
|-|-|
| ↑ ↓, ← →, Tab | Select a sitting, select a shot, or switch to the classes. |
| `n` | Go to the next flag, or else to the first class that needs a recheck. |
| Enter, `a` | Confirm the sitting, or all that are ready in the class. |
| `[` `k` `]`, `x` | Give the shot to the previous, this or the next child, or discard it. |
| `s` | Split the sitting at the shot, for another child. |
| `r`, `o`, `u` | Mark or unmark a retake, reopen the sitting, or undo. |

### 4. Call the roll before the class leaves
`p` lists the class's children, and `/` finds a child in any class. Each has the first of these standings that applies:

| Standing | What it means |
|-|-|
| `open` | One of their sittings says anything but confirmed, retake or other sitting. |
| `retake` | They're marked for one. |
| `done` | They have a confirmed shot. |
| `absent` | They're marked absent, and have no sitting. |
| `not seen` | None of those is true. |

A child who's open or not seen is *unsettled*. Enter goes to their shots, or to where their missed scan may hide. `r` marks a retake, and `b` an absence. A missed scan looks just like an absence, so ask first.

Once everyone is settled, `f` signs the class off, and it may leave. That locks nothing, and another `f` takes it back. If a child becomes unsettled again, as a latecomer does, `signed` turns to `recheck`.

`g`, for "good to go", finishes a class in one step. It refuses while anyone is not seen, and otherwise does this:

1. It confirms the class's open sittings, even if they're long or the child is still in the chair.
2. It marks for a retake each child who has a sitting but no shots, or only discarded ones.
3. It signs the class off, or else says who's still unsettled.

`g` leaves three things to you. Deal with them, and press it again.

- It leaves a shot that waits.
- It leaves a long sitting and the child directly after it, in any class, if that child has no shots at all. A late scan looks like such a *pair*. Split or confirm the sitting, or mark the child.
- It leaves every shot and mark while the clock difference is a guess.

### 5. Save the lists
`w` saves `matches.csv`, which has the confirmed shots, and `retakes.csv`, which says who needs a retake and why. `q` saves them and quits. Both warn you if the matches repeat a number, since those photos have to be told apart by `camera_time`.

Your decisions are saved in `decisions.json` within a quarter of a second, so after a crash, run the same command and carry on. If a save fails, the screen says `NOT SAVED`, and it's tried again.

## Limits
### The clocks
- The estimate may never become sure if every child takes about as long.
- With a slow photographer, the estimate can be sure and wrong, since it takes the quickest first shots to come about 5 seconds after their cards. If first shots usually take over 15 seconds, type the difference, twice if it's disputed.
- Noticing a changed clock usually takes about 25 children on each side of the change, and until then `a` can confirm wrong shots. A change of under 30 seconds is missed more often. Once you've typed a difference after one change, a second isn't noticed.
- After a clock is put back, a child who has left can get a later child's photos, even once the new difference is typed.

### The logs and the roster
- A missed scan may raise no flag if that child sat down very quickly, or the previous child had no shots. `a` then confirms their shots for the previous child. On made-up days, that was about one missed scan in 500.
- If first shots come 2 to 6 seconds after their cards, about a third of the sittings have a shot that waits.
- The logs have no dates, so a line that's left from an earlier day counts as today's.
- Lines that the scanner's log loses aren't reported, so `g` can confirm those children's shots for an earlier child.
- An unknown card's empty sitting needs a retake mark, even if the card has shots elsewhere.
- Class names that only look alike are two classes, and long ones are cut on the screen.

### The keys
- If a child whose scan was missed is marked absent or for a retake, or is in another class, `g` confirms their shots for the child before them.
- `g` confirms a shot that comes long after a sign-off.
- `g` marks a child whose only shot is held up, was skipped or waits just before their card. The mark stays until you unmark it.
- While "(next card)" is selected, a scan moves the selection off a class that was chosen by hand.
- A second `x` on a shot leaves a step to undo.

## What's proved
`stet prove` proves the rules below. The proofs start from the files and options as they were read, and from the action that a key calls. They end at the sittings, the classes and the rows of the two lists. They know a child by their card and go by the clock difference in use, so **they don't prove that a shot shows the child that it's matched to.** They don't rule out a crash either, and they assume that the clock estimate returns.

- **No shot is assigned to two children.** None is listed twice, and the matches are exactly the confirmed shots. No key decides two lines that have one number and are within 60 seconds.
- **No shot is lost.** Once a card has been scanned, every logged shot is in a sitting or is skipped. It's only skipped if another line with its number is within 60 seconds, or the log has lost a decided shot with that number.
- **A shot too close to a card change waits,** and its sitting is flagged. Enter, `a` and `g` never confirm it, and a split only takes it if you chose that shot.
- **A confirmed match never moves unless you move it,** whatever the logs or the clocks do.
- **A guess is never confirmed for a whole class.** `a` then changes nothing, and `g` confirms nothing and marks nobody.
- **A disputed difference is a guess until you overrule the logs,** which only typing the same one again can do.
- **A changed clock makes a typed difference a guess** once the estimate shows the change, unless it's recorded as typed after that. No later line in the logs ends this.
- **No child is forgotten.** Each card that's on the roster, scanned or marked absent is on one of the two lists, and each that's marked for a retake is on the retake list.
- **A child who has a sitting is never called absent.**
- **A class only shows `signed` while its children are accounted for.** It has been signed off, its sittings have no undecided shot, and each child has a confirmed shot, is marked for a retake or is absent. In "Not on roster", that covers the cards that have a sitting.
- **The keys keep to what's selected.** `[`, `k`, `]` and `x` decide only one shot, and `x` takes no split away. Enter, `o` and `s` change only one sitting's shots, and `a` only those of the class's ready sittings. `b` changes only that absence, and `f` only that sign-off. `u` brings back the decisions from before the last change.
- **`g` keeps to its class.** It only confirms that class's shots for their own sittings, marks children whom its roll call lists, and sets its sign-off. It changes nothing if the class shows `signed` or a child is not seen. One `u` takes it all back.
- **Decisions read back from their JSON as they were.**

## What's only tested
`stet test --scripts` tests the rest:

- **The clock estimate is tested on made-up days only.** It's statistical: of 300 pairs of unrelated logs, it took one for a match. With 50 children on each side, it misses a changed clock on at most 2 of 144 days.
- **So is whether a shot really shows its child.** `a` gave no shot to the wrong child on 80 days with missed and early scans, and nor did `g` on 60 days with late scans, never two in a row.
- **Plain models check** that `g` does all that it should and leaves just the pairs, that a class goes back to `signed`, and that just the right lines are skipped. They also check that typing a difference makes the right record, and that the top line warns just when it's a guess.
- **Random runs check** the main rules again from the keys to the screen and the lists. They also check that a discard moves no other shot, and that an absence or a sign-off takes nobody off the retake list.
- **Simulated faults check** that decisions outlast kills, power cuts, disk faults and a lost results folder.
- **Examples check** everything else, such as reading the files, opening earlier versions' results, the flags, the messages and that each key does its job. That includes each card's name and class, and who's in a roll call. A day of 2,000 children and 10,000 shots starts in about a tenth of a second.
