const label_characters = ascii_set("abcdefghijklmnopqrstuvwxyz0123456789-")

// What a player calls a person or a household in their tree, such as "john-the-smith".
pub type Label = Text
  where 1 <= it.size <= 40 and it.bytes.all(byte => label_characters.has(byte)),
    "must be 1 to 40 lower-case letters, digits and hyphens"
