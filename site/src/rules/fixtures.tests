import ./book { Book }

// Its numbers are round, so that answers can be worked out by hand. The spine is 50 mm across.
pub const octavo = Book {
  height: 206.0,
  width: 153.0,
  block: 40.0,
  cover: 5.0,
  leaves: 200,
  limit: 120,
}
