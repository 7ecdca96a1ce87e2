// What's kept in the browser: the visitors' book, and the attempt or the site to open at. Each
// entry is saved under a key of its own, so that neither damage nor another tab can cost the
// others. autosave.stet decides when the game is remembered.
import storage
import ../game/attempt { Attempt }
import ../game/book { Book }
import ../game/game { Game }
import ../game/saved
import ../rules/score { Score }

const site_key = "site"
const attempt_key = "attempt"
const entry_prefix = "entry/"
const trial_key = "trial"

pub var book = Book()

// The sites whose entries the browser has refused.
var unsaved = Set<Size>()
var has_room = true
pub live is_saving = @has_room and @unsaved.is_empty()

// The text that was last checked for each site, with its score unless it was damaged.
var checked = Map<Size, (Text, Score?)>()

live other_tabs = storage.watch(entry_prefix, on.outside_change: catch_up())

pub fn last_site() -> Size { number_in(Storage.get(:local, site_key) else "") else 0 }

// If the browser refuses, the page just opens somewhere else next time.
pub fn remember_site(number: Size) {
  if Storage.get(:local, site_key) != "{number}" { _ = Storage.set(:local, site_key, "{number}") }
}

pub fn last_attempt() -> Attempt? { saved.attempt_from(try Storage.get(:local, attempt_key)) }

// Has the page open next time as this game is now. If the browser refuses its attempt, the one
// that was there mustn't stay, since that's out of date.
pub fn remember_game(game: Game) {
  text = game.attempt().map(saved.text_of_attempt)
  if not Storage.set(:local, attempt_key, text) { _ = Storage.set(:local, attempt_key, none) }
  remember_site(game.number)
}

// Returns whether the drive is a new best.
pub fn sign(game: Game) -> Bool {
  if not game.is_own_work() { return false }

  // A tab that has been asleep may not have heard what another saved.
  _ = take_in(game.number)
  is_new_best = @book.sign(game)
  @unsaved.add(game.number)
  for number in copy @unsaved { save_entry(number) }
  is_new_best
}

// Brings the book up to date, as it's about to be read.
pub fn open() {
  catch_up()
  @has_room = browser_will_save()
}

// The only way to find out is to try, so this saves an empty text and removes it again. That lets
// the book warn the player before there's an entry to lose.
fn browser_will_save() -> Bool {
  Storage.set(:local, trial_key, "") and Storage.set(:local, trial_key, none)
}

// Two tabs can save at the same moment. The one with the better entry then hears that it has been
// overwritten, and saves it again.
fn catch_up() {
  for key in Storage.keys(:local) {
    number = number_in(key.strip_prefix(entry_prefix) else continue) else continue
    if take_in(number) is not none { save_entry(number) }
  }

  for number in copy @unsaved { save_entry(number) }
}

// Nobody could have skipped four billion sites, so a larger number is damage.
fn number_in(text: Str) -> Size? { Size(try u32.of(try text.parse_digits(10))) }

// Offers the book what's saved for a site, and returns its score if it's sound.
fn take_in(number: Size) -> Score? {
  text = try Storage.get(:local, "{entry_prefix}{number}")
  if @checked.get(number) is some((known, score)) and known == text { return score }
  found = saved.entry_from(text, number)
  @checked[number] = (text, found?.score)
  entry = try found
  _ = @book.offer(entry)
  entry.score
}

// Saves the book's entry for a site, unless one that's as good is there.
fn save_entry(number: Size) {
  @unsaved.swap_remove(number)
  found = take_in(number)
  entry = @book.entries.get(number) else return
  if found is some(score) and not entry.score.beats(score) { return }
  text = saved.text_of_entry(entry)
  if Storage.set(:local, "{entry_prefix}{number}", text) {
    @checked[number] = (text, entry.score)
  } else {
    @unsaved.add(number)
  }
}
