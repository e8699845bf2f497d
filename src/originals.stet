// Which files a lamp may replace. The program can't always know an original, so any file that it
// couldn't have written itself counts as one.
import io
import printf
import ./ies

pub fn is_replaceable(contents: [u8]) -> Bool { contents.is_empty() or ies.is_tidy(contents) }

// Why a file has to stay.
pub type MayBeOriginal = untidy(path: Text) | unreadable(io.Error)

pub fn MayBeOriginal.explanation(self) -> Text {
  finding: Text = match self {
    :untidy(path) => "{printf.replace_control_chars(path)} isn't in the tidy form"
    :unreadable(e) => "can't read {e.unquoted()}"
  }

  "{finding}, so it may be an original. You must remove it to have it replaced."
}
