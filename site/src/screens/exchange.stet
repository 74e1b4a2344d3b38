// The suitcases go back to their owners.
import ../rules/game { Game }
import ../session
import ./accounts { Accounts }
import ./grievances { Grievances }
import ./stage { Stage, show_stage }

pub view Exchange(game: Game) {
  task show_the_top { show_stage() }

  <main class="closing">
    <Stage game={game}/>
    <Grievances game={game}/>
    <Accounts game={game}/>
    <button class="primary onward" on.click={session.play(:part_ways)}>
      "Take what’s left to your big day"
    </button>
  </main>
}
