// The page's state: the match that's being played, and the timing of its turns.
import storage
import ./board { Roll }
import ./children { Child, child_count }
import ./contest { Contest, Setup, automatic_action, needs_person }
import ./game { Action, Game }
import ./narration
import ./yard { Spot }

const step_time = 260ms
const thinking_time = 250ms
const reading_time = 1s

// The controls stay away for this long after an action, so that the second half of a double click
// can't play the next person's turn.
const settling_time = 400ms

// Each tab keeps its own match, so that a reload loses nothing and two tabs can't disturb each
// other.
live saved = storage.slot<Contest?>("match", none, area: :tab, shows_notice: false)

var contest: Contest? = @saved.value

// The choices for this match, or for the next if none has begun.
pub var setup = @saved.value?.setup else Setup {}

// The spot that the mover is running to, while a move is being shown. The move counts once it ends.
pub var stride: Spot? = none

pub live has_begun = @contest is not none
pub live game = @contest?.game() else Game(@setup.in_middle, @setup.rounds, 1)
pub live remarks = @game.events.last().map(narration.remarks) else []
pub live awaits_person = @has_begun and not perform.running and needs_person(@setup, @game)

pub fn change_setup(setup: Setup) { @setup = setup }

pub fn begin() {
  throws: List<Roll> = List.filled_by(@setup.rounds * child_count, _ => 1 + Random.below(3))
  @contest = Contest { setup: @setup, throws }
}

pub fn begin_again(in_middle: Child) {
  @setup.in_middle = in_middle
  begin()
}

pub fn leave() {
  perform.stop()
  @stride = none
  @contest = none
}

pub fn play(action: Action) {
  if @awaits_person and @game.allows(action) { perform(action) }
}

action perform(action: Action) {
  skip if running

  if action is :move(to) {
    for spot in yard.route(@game.board.spot(@game.board.mover()), to) {
      @stride = spot
      await sleep(step_time)
    }
  }

  @stride = none
  if edit @contest is some(contest) { contest.actions.push(action) }
  await sleep(settling_time)
}

task save {
  restart on @contest

  @saved.set(@contest)
}

task play_computer_children {
  run while @has_begun and not perform.running

  action = automatic_action(@setup, @game) else return
  await sleep(if @remarks.is_empty() { thinking_time } else { reading_time })
  perform(action)
}
