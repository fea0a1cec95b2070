// The rosters and logs that several tests start from, as the text of their files.
import ./days { numbered_roster, second, small_roster }

pub const four_children = "card,name,class\n1,Ann,A\n2,Bo,A\n8,Hal,B\n9,Ivy,B\n"

const seven_children =
  "card,name,class\n1,Ann,A\n2,Bo,A\n3,Chloé,A\n4,Dev,A\n5,Eli,A\n8,Hal,B\n9,Ivy,B\n"

pub data Sample { roster: Text = four_children, scans: Text = "", shots: Text = "" }

const demo_roster: [u8] = embed "../../demo/roster.csv"
const demo_scans: [u8] = embed "../../demo/scans.log"
const demo_shots: [u8] = embed "../../demo/shots.log"

// The day that README.md walks through.
pub const demo = Sample {
  roster: demo_roster.utf8_lossy(),
  scans: demo_scans.utf8_lossy(),
  shots: demo_shots.utf8_lossy(),
}

// Ann has two shots and Ben has one. The camera is about five minutes ahead.
pub const two_sittings = Sample {
  roster: small_roster,
  scans: "09:00:00 1\n09:00:47 2\n",
  shots: "09:05:06 0001\n09:05:09 0002\n09:05:53 0003\n",
}

// Dev's scan was missed, so 0005 is in Chloé's sitting, and Eli is away.
pub const missed_scan = Sample {
  roster: seven_children,
  scans: "09:00:00 1\n09:00:30 2\n09:01:00 3\n09:03:00 8\n",
  shots: "09:00:08 0001\n09:00:11 0002\n09:00:38 0003\n"
    + "09:01:08 0004\n09:01:17 0005\n09:03:08 0006\n",
}

// Hal, Ann and Bo are ready, Chloé has no shots, Dev is in the chair and Eli is away.
pub const leaving_class = Sample {
  roster: seven_children,
  scans: "09:00:00 8\n09:01:00 1\n09:01:30 2\n09:02:30 3\n09:03:00 4\n",
  shots: "09:00:08 0001\n09:01:08 0002\n09:01:11 0003\n"
    + "09:01:38 0004\n09:01:41 0005\n09:03:08 0006\n",
}

// Bo's card was scanned after his two shots, so they're in Ann's sitting.
pub const late_scan = Sample {
  scans: "09:00:00 1\n09:00:48 2\n",
  shots: "09:00:08 0001\n09:00:38 0002\n09:00:41 0003\n",
}

// Twelve children have two shots each. The clocks agree, but only card 6's child is photographed
// promptly, so the estimate is 0:35.
pub const slow_photographer = log_slow_photographer()

// Whose each of those shots really is, such as "0003 2".
pub const two_shots_each = List.filled_by(24, i => "{(i + 1).zero_pad(4)} {i / 2 + 1}")

fn log_slow_photographer() -> Sample {
  var sample = Sample { roster: numbered_roster(12, _ => "A") }
  for i, time in [0, 65, 155, 230, 330, 398, 480, 590, 662, 757, 835, 940] {
    first = time + if i == 5 { 6 } else { 40 }
    sample.scans.add("{second(time)} {i + 1}\n")
    for n in 0..2 {
      sample.shots.add("{second(first + 3 * n)} {(2 * i + n + 1).zero_pad(4)}\n")
    }
  }

  sample
}
