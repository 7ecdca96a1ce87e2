// The signs that say where you are and how it's going.
import ../rules/onlookers
import ./play

pub view SiteSign() {
  live number = play.tour.game.number
  live campsite = play.tour.game.campsite()
  live pulls = play.tour.game.drive.pulls
  live bumps = play.tour.game.drive.bumps.size

  <header class="sign">
    <h1>"Left Hand Down a Bit"</h1>
    <h2>"{@number + 1}. {@campsite.title}"</h2>
    <p>{@campsite.notice}</p>
    <dl>
      <Tally label="Watching" count={onlookers.count(@pulls)}/>
      <Tally label="Pulls forward" count={@pulls}/>
      <Tally label="Bumps" count={@bumps}/>
    </dl>
  </header>
}

// The key replaces the number when it changes, which plays its animation.
view Tally(label: Str, count: Int) {
  <div><dt>{label}</dt><dd key={count}>{count.with_commas()}</dd></div>
}
