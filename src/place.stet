// A wall position, whichever exhibition has it.
pub data Place { gallery: Text, name: Text }

pub Place is Shown {
  fn text(self) -> Text { "{@gallery}, {@name}" }
}

// How a message names the position in one exhibition.
pub fn Place.label_in(self, exhibition: Str) -> Text { "{exhibition}: {self}" }

expect Place { gallery: "Hall", name: "North" }.label_in("Winter") == "Winter: Hall, North"
