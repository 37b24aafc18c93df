// The heading that's printed over a maze.
import storage

pub const usual = "What’s hiding in this maze?"

// The one on Print, which Keep copies to each maze that it shelves.
live saved = storage.slot("heading", "", area: :session)
pub live typed = @saved.value

pub fn retype(text: Str) { @saved.set(text) }

pub fn as_printed(text: Str) -> Text {
  if text.is_blank() { usual } else { text.trim() }
}

pub view HeadingField(text: Str, on.retype: Text, ...input) {
  <input maxlength="60" placeholder={usual} value={text} on.input={on.retype(value)} .../>
}
