// Which files a lamp may replace. The program can't always know an original, so it takes any file
// for one that it couldn't have written itself.
import ./ies

pub fn is_replaceable(contents: [u8]) -> Bool { contents.is_empty() or ies.is_tidy(contents) }
