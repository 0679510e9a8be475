// The books that a first visit starts with. Their measurements are plausible, but invented.
import ./book { Book }
import ./exhibit { Exhibit }
import ./volume { Volume, unmeasured }

pub const samples: List<Exhibit> = [
  Exhibit {
    id: 1,
    title: "Gerard’s Herball, 1597",
    volume: Volume(Book {
      height: 330.0,
      width: 215.0,
      block: 84.0,
      cover: 6.0,
      leaves: 720,
      limit: 120,
    }),
    openings: [214, 228, 402, 418],
  },
  Exhibit {
    id: 2,
    title: "Book of Hours, Rouen",
    volume: Volume(Book {
      height: 165.0,
      width: 115.0,
      block: 42.0,
      cover: 5.0,
      leaves: 180,
      limit: 95,
    }),
    numbering: :folios,
    openings: [27, 34, 41, 46],
    card: 1.0,
  },
  Exhibit {
    id: 3,
    title: "Hooke’s Micrographia, 1665",
    volume: Volume(Book {
      height: 300.0,
      width: 195.0,
      block: 30.0,
      cover: 4.0,
      leaves: 140,
      limit: 140,
    }),
    openings: [56, 57, 101, 105, 106],
    has_one_cradle: false,
  },
  Exhibit {
    id: 4,
    title: "Sidereus Nuncius, 1610",
    volume: Volume(Book {
      height: 230.0,
      width: 165.0,
      block: 4.0,
      cover: 0.8,
      leaves: 30,
      limit: 160,
    }),
    numbering: :folios,
    openings: [7, 9, 10, 17],
    card: 0.6,
  },
  Exhibit {
    id: 5,
    title: "Antiphonal, Seville",
    volume: Volume(Book {
      height: 520.0,
      width: 360.0,
      block: 90.0,
      cover: 14.0,
      leaves: 190,
      limit: 130,
    }),
    numbering: :folios,
    openings: [1, 88, 92, 171],
    card: 2.5,
    tolerance: 4.0,
    has_one_cradle: false,
  },
]

pub const blank = Exhibit { id: 0, title: "", volume: unmeasured }
