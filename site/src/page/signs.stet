// The signs that say where you are and how it's going.
import ../game/campsites { notice_for }
import ../game/verdict { Verdict }
import ../rules/onlookers
import ./play

pub view SiteSign() {
  live number = play.tour.game.number
  live campsite = play.tour.game.campsite()
  live pulls = play.tour.game.drive.pulls
  live bumps = play.tour.game.drive.bumps.size

  <header class="sign">
    <h1>"Left Hand Down a Bit"</h1>
    <h2>"{@number + 1}. {@campsite.title}"</h2>
    <p>{notice_for(@number)}</p>
    <dl>
      <Tally label="Watching" count={onlookers.count(@pulls)}/>
      <Tally label="Pulls forward" count={@pulls}/>
      <Tally label="Bumps" count={@bumps}/>
    </dl>
  </header>
}

// The key replaces the number when it changes, which plays its animation.
view Tally(label: Str, count: Int) {
  <div><dt>{label}</dt><dd key={count}>{count.with_commas()}</dd></div>
}

pub view VerdictSign(verdict: Verdict) {
  live score = play.tour.game.drive.score()

  <section class="verdict" role="status">
    <div>
      <header>
        <h2>{verdict.title}</h2>
        <b>{@score.distance_text()}</b>
        if play.is_new_best { <em>"A new best"</em> }
        if @score.is_too_long() { <em>"Too long for the book"</em> }
      </header>
      <p>{verdict.remark}</p>
      <small>"The mud shows where you went, and the chalk shows a perfect reverse."</small>
    </div>
    <div class="row">
      <button on.click={play.start_again()}>"Have another go"</button>
      <button class="next" autofocus on.click={play.next_site()}>"Next site"</button>
    </div>
  </section>
}
