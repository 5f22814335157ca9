import colors { Color }

pub fn color(text: Str) -> Color { colors.parse(text) else panic("that isn't a color") }
