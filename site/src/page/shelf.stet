// Where the visitors' book is kept.
import ../game/book { Book }
import ../game/game { Game }

pub var book = Book()

// Returns whether the drive is a new best.
pub fn sign(game: Game) -> Bool { @book.sign(game) }
