// The answer to the last action, which the bottom line shows for a few seconds.

pub data Notice {
  text: Text,
  tone: Tone = :success,
  // This goes on a second line.
  warning: Text? = none,
  // What could make the notice untrue, and so takes it away early.
  ended_by: Event? = none,
}

pub type Tone = success | neutral | refusal

pub type Event = change_to_day | failed_save

pub fn success(take text: Text, ended_by: Event? = none) -> Notice { Notice { text, ended_by } }

pub fn refusal(take text: Text) -> Notice { Notice { text, tone: :refusal } }

// For an action that went through, but that the assistant may not be content with.
pub fn with_warning(take text: Text, take warning: Text, ended_by: Event? = none) -> Notice {
  Notice { text, tone: :neutral, warning, ended_by }
}
