// What a terminal sends for each key, named for what it does. Join them with +.

pub const up = "\x1b[A"
pub const down = "\x1b[B"
pub const right = "\x1b[C"
pub const left = "\x1b[D"
pub const home = "\x1b[H"
pub const end = "\x1b[F"
pub const tab = "\t"
pub const enter = "\r"
pub const escape = "\x1b"
pub const ctrl_c = "\x03"

// On the main screen.
pub const next_flag = "n"
pub const confirm = enter
pub const confirm_ready = "a"
pub const give_to_previous = "["
pub const keep = "k"
pub const give_to_next = "]"
pub const discard = "x"
pub const retake = "r"
pub const reopen = "o"
pub const undo = "u"
pub const call_roll = "p"
pub const open_split = "s"
pub const open_search = "/"
pub const open_clock = "c"
pub const list_problems = "l"
pub const list_keys = "?"
pub const save = "w"
pub const save_and_quit = "q"

// In the roll call, where `retake` and `undo` work too.
pub const absent = "b"
pub const sign_off = "f"
pub const good_to_go = "g"
pub const show_shots = enter

// Opens the roll call on the first child who fits the query.
pub fn find(query: Str) -> Text { open_search + query + enter }

// Splits the sitting at the selected shot, for the first child who fits the query.
pub fn split_for(query: Str) -> Text { open_split + query + enter }

pub const split_for_likeliest = open_split + enter

pub fn type_difference(typed: Str) -> Text { open_clock + typed + enter }

pub const clear_difference = open_clock + enter
