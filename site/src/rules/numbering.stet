// How openings are written: by page, as printed books are, or by folio, as manuscripts are.
import ./book { Leaves, Opening }

pub table Numbering | label: Str | example: Str {
  pages             | "Pages"    | "57, 112-113"
  folios            | "Folios"   | "28v, 57r"
}

// Names the two pages that face each other, or the one that faces the inside of a cover.
pub fn Numbering.write(self, opening: Opening, leaves: Leaves) -> Text {
  match self {
    :pages if opening == 0 => "p. 1"
    :pages if opening == leaves => "p. {2 * opening}"
    :pages => "pp. {2 * opening}–{2 * opening + 1}"
    :folios if opening == 0 => "f. 1r"
    :folios if opening == leaves => "f. {opening}v"
    :folios => "ff. {opening}v–{opening + 1}r"
  }
}

pub type Unreadable = no_such_page(Text) | one_number_or_two(Text)

// Reads a list such as "57, 112-113".
pub fn Numbering.parse_list(self, text: Str, leaves: Leaves) -> List<Opening> {
  var openings = List<Opening>()
  items = text.split(',').list()
  for i, item in items {
    if item.is_blank() { continue }
    if items.get(i + 1) is some(next) and could_be_one_number(item, next) {
      fail Unreadable.one_number_or_two("{item},{next}".trim())
    }

    opening = @parse(item, leaves) else fail Unreadable.no_such_page(item.trim())
    openings.push(opening)
  }

  openings
}

// A comma with one digit before it and three after may mark the thousands, as in "1,200".
fn could_be_one_number(before: [u8], after: [u8]) -> Bool {
  leading_digits(before.reversed()) == 1 and leading_digits(after) == 3
}

fn leading_digits(text: [u8]) -> Int { text.find_where(it => not it.is_digit()) else text.size }

// Reads one page, or two that face each other, as the opening that shows them.
pub fn Numbering.parse(self, text: Str, leaves: Leaves) -> Opening? {
  claim if result is some(opening) { opening <= leaves }

  plain = text.lower_ascii().replace("–", "-")
  (first, second) = @without_prefix(plain.trim()).cut('-')
  opening = try @opening_that_shows(first.trim(), leaves)
  if second is some(facing) and @opening_that_shows(facing.trim(), leaves) != opening {
    return none
  }

  opening
}

fn Numbering.without_prefix(self, text: Str) -> Str {
  (several, one) = if self == :pages { ("pp.", "p.") } else { ("ff.", "f.") }
  text.strip_prefix(several) else (text.strip_prefix(one) else text)
}

fn Numbering.opening_that_shows(self, text: Str, leaves: Leaves) -> Opening? {
  page = try (if self == :pages { text.to_int() } else { page_of_folio(text) })
  if 1 <= page <= 2 * leaves { page / 2 } else { none }
}

// A folio with no letter after it means its recto.
fn page_of_folio(text: Str) -> Int? {
  verso = text.strip_suffix("v")
  digits = verso else (text.strip_suffix("r") else text)
  leaf = try Opening.of(try digits.trim().to_int())
  if verso is none { 2 * leaf - 1 } else { 2 * leaf }
}
