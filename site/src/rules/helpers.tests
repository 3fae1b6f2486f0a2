import ./label { Label }

pub fn at(text: Str) -> Label { Label.parse(text) else panic("not a label") }
