// How openings are written: by page, as printed books are, or by folio, as manuscripts are.
import ./book { Leaves, Opening }

pub table Numbering | label: Str | example: Str {
  pages             | "Pages"    | "57, 112-113"
  folios            | "Folios"   | "28v, 57r"
}

// Names the two pages that face each other, or the one that faces the inside of a cover.
pub fn Numbering.write(self, opening: Opening, leaves: Leaves) -> Text {
  match self {
    :pages if opening == 0 => "p. 1"
    :pages if opening == leaves => "p. {2 * opening}"
    :pages => "pp. {2 * opening}–{2 * opening + 1}"
    :folios if opening == 0 => "f. 1r"
    :folios if opening == leaves => "f. {opening}v"
    :folios => "ff. {opening}v–{opening + 1}r"
  }
}

// Reads one page, or two that face each other, as the opening that shows them.
pub fn Numbering.parse(self, text: Str, leaves: Leaves) -> Opening? {
  claim if result is some(opening) { opening <= leaves }

  plain = text.lower_ascii().replace("–", "-")
  (first, second) = @without_prefix(plain.trim()).cut('-')
  opening = try @opening_that_shows(first.trim(), leaves)
  if second is some(facing) and @opening_that_shows(facing.trim(), leaves) != opening {
    return none
  }

  opening
}

fn Numbering.without_prefix(self, text: Str) -> Str {
  (several, one) = if self == :pages { ("pp.", "p.") } else { ("ff.", "f.") }
  text.strip_prefix(several) else (text.strip_prefix(one) else text)
}

fn Numbering.opening_that_shows(self, text: Str, leaves: Leaves) -> Opening? {
  page = try (if self == :pages { text.to_int() } else { page_of_folio(text) })
  if 1 <= page <= 2 * leaves { page / 2 } else { none }
}

// A folio with no letter after it means its recto.
fn page_of_folio(text: Str) -> Int? {
  verso = text.strip_suffix("v")
  digits = verso else (text.strip_suffix("r") else text)
  leaf = try Opening.of(try digits.trim().to_int())
  if verso is none { 2 * leaf - 1 } else { 2 * leaf }
}
