// The form of a request's id, and of a keypad's name.

const max_id_size = 64

const id_bytes =
  ascii_set_where(c => c is 'a'..='z' | 'A'..='Z' | '0'..='9' | '-' | '_' | '.' | ':')

pub fn is_id(word: Str) -> Bool {
  1 <= word.size <= max_id_size and word.bytes.all(byte => id_bytes.has(byte))
}
