// The code that a newcomer needs in order to sign up. Only its hash is kept, so nothing can show
// it.
import sha256

// The library reads no NUL from a sign-up, so nobody could get in with a code that had one.
pub type CodeText = Text
  where 8 <= it.char_count() <= 64 and not it.contains("\u{0}"), "must have 8 to 64 characters"

pub type CodeHash = [u8; 32]

pub fn hash(code: CodeText) -> CodeHash { sha256.sha256(code) }

// A course with no code lets anyone in.
pub fn admits(required: CodeHash?, sent: Text?) -> Bool {
  expected = required else return true
  sent is some(code) and sha256.constant_time_eq(sha256.sha256(code), expected)
}
