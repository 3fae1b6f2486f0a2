import ./correction { Meeting }
import ./label { Label }

pub fn at(text: Str) -> Label { Label.parse(text) else panic("not a label") }

pub fn meeting(file: Str, picture: Str) -> Meeting {
  Meeting { file: at(file), picture: at(picture) }
}
