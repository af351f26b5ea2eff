// A model of folders, for the tests of plain and filled places. It starts from a folder and spells
// it at random, so it never has to read a spelling.

import random { Rng }
import ./helpers { draw, draw_run, invisibles, spaces }

// The spellings in a row are one name, and each row is a different name.
pub const folder_names: List<List<Text>> = [
  ["bills", "Bills", "BILLS"],
  ["bil ls"],
  ["billsbills"],
  [`bills\`],
  ["café", "CAFÉ", "Cafe\u{301}"],
  ["cafe"],
  ["Straße", "STRASSE"],
  ["."],
]

// Each name in the path goes by its row.
pub data Folder { starts_with_slash: Bool, path: List<Int> }

// Three rows that are next to each other, so that the folders are alike and often the same.
pub fn draw_folder(edit rng: Rng, first_row: Int) -> Folder {
  path = List.filled_by(rng.below(3), _ => (first_row + rng.below(3)) % folder_names.size)
  Folder { starts_with_slash: path.is_empty() or rng.below(2) == 0, path }
}

pub fn spell_folder(edit rng: Rng, folder: Folder) -> Text {
  var visible = draw_run(edit rng, spaces)
  if folder.starts_with_slash { visible.add("/" + draw_run(edit rng, ["/"])) }
  for at, row in folder.path {
    if at > 0 { visible.add("/" + draw_run(edit rng, ["/"])) }
    visible.add(draw(edit rng, folder_names[row]))
  }

  for _ in 0..2 {
    visible.add(draw_run(edit rng, ["/"]) + draw_run(edit rng, spaces))
  }

  var spelling = draw_run(edit rng, invisibles)
  for c in visible.chars {
    spelling.push_char(c)
    if rng.below(4) == 0 { spelling.add(draw_run(edit rng, invisibles)) }
  }

  spelling
}

// Spells a folder so that the name of one inside it can follow.
pub fn spell_above(edit rng: Rng, folder: Folder) -> Text {
  start = if folder.starts_with_slash { "/" } else { "" }
  start
    + folder.path
      .map(row => draw(edit rng, folder_names[row]) + "/" + draw_run(edit rng, ["/"]))
      .join("")
}
