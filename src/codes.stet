// Codes that can't be guessed. They're hashed from a new id, since that begins with the time.
import sha256
import server/backend { Tx }

// This leaves out I, O, 0 and 1, which are easy to confuse on a whiteboard.
const alphabet = "ABCDEFGHJKLMNPQRSTUVWXYZ23456789"

fn random_letters(edit tx: Tx, count: Int) -> Text {
  bytes = sha256.sha256(tx.new_id())
  bytes[..count].map(byte => "{Char(alphabet[byte % 32])}").join("")
}

// Apprentices are sent these, so one mustn't show when its step was added, or whether it's real.
pub fn new_step_id(edit tx: Tx) -> Text { random_letters(edit tx, 16) }

pub fn new_class_code(edit tx: Tx) -> Text { random_letters(edit tx, 8) }

// A code is shown in two halves, and can be typed in either case, with or without the hyphen.
pub fn as_shown(code: Str) -> Text { "{code.first_bytes(4)}-{code[4..]}" }

pub fn as_saved(typed: Str) -> Text { typed.upper_ascii().replace("-", "").replace(" ", "") }

expect as_saved(" abcd-2345 ") == "ABCD2345" and as_shown("ABCD2345") == "ABCD-2345"
