// Keys and random choices for the scripts.
import codec
import hashes

pub fn longest_key(n: Int) -> Text { n.zero_pad(100) }

// Keys that begin alike take less memory, and these don't.
pub fn scattered_key(n: Int, size: Int) -> Text {
  codec.hex(hashes.sha512("{n}")).first_bytes(size)
}

pub fn one_of<T: Copy>(choices: [T]) -> T { choices[Random.below(choices.size)] }
