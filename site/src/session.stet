// The page's state: the match that's being played, and the timing of its turns.
import json { Json }
import storage
import widgets/dialog
import ./board { Roll }
import ./children { Child, child_count }
import ./contest { Contest, Setup, automatic_action, needs_person }
import ./ending
import ./game { Action, Game }
import ./narration
import ./yard { Spot }

const step_time = 260ms
const thinking_time = 600ms
const reading_time = 1.5s

// The controls stay away for this long after an action, so that the second half of a double click
// can't play the next person's turn.
const settling_time = 400ms

data Choices is Json { setup: Setup = Setup {}, is_paused: Bool = false, is_fast: Bool = false }

// Each tab keeps its own match and choices, so that a reload loses nothing and two tabs can't
// disturb each other.
live saved = storage.slot<Contest?>("match", none, area: :tab)
live saved_choices = storage.slot("choices", Choices {}, area: :tab)

// An action that's being shown. The game waits until it ends, and then becomes `upcoming`. `stride`
// is the spot that the mover is running to.
data Run { upcoming: Contest, stride: Spot? = none }

// All that the page knows. It's one value, so that Back starts all of it again.
data State {
  contest: Contest?,
  choices: Choices,
  run: Run? = none,
  is_help_open: Bool = false,
  // Whether the tab has gone to another page, and the browser is keeping this one for Back.
  is_away: Bool = false,
}

var state = saved_state()

fn saved_state() -> State {
  choices = @saved_choices.value
  State {
    contest: @saved.value?.with_missing_passes().before_damage().with_computer_passes(),
    choices: Choices { ..choices, setup: @saved.value?.setup else choices.setup },
  }
}

live contest = @state.contest

// The choices for this match, or for the next if none has begun.
pub live setup = @state.choices.setup

pub live is_paused = @state.choices.is_paused
pub live is_fast = @state.choices.is_fast
pub live is_help_open = @state.is_help_open
pub live stride = @state.run?.stride

pub live has_begun = @contest is not none
pub live game = @contest?.game() else Game(@setup.in_middle, @setup.rounds, 1)
pub live remarks = @game.events.last().map(narration.remarks) else []

pub live awaits_person =
  @has_begun and not (perform.running or settle.running) and needs_person(@setup, @game)

live latest = @state.run?.upcoming else @contest
pub live can_finish_early = @latest is some(latest) and ending.is_possible(latest.game())

pub fn change_setup(setup: Setup) { @state.choices.setup = setup }

pub fn toggle_pause() { @state.choices.is_paused = not @is_paused }
pub fn toggle_speed() { @state.choices.is_fast = not @is_fast }
pub fn show_help(is_open: Bool) { @state.is_help_open = is_open }

pub fn begin() {
  @state.choices.is_paused = false
  throws: List<Roll> = List.filled_by(@setup.rounds * child_count, _ => 1 + Random.below(3))
  @state.contest = Contest { setup: @setup, throws }
  Window.scroll("html", 0, 0)
  settle()
}

pub fn begin_again(in_middle: Child) {
  @state.choices.setup.in_middle = in_middle
  begin()
}

pub fn leave() {
  stop_run()
  @state.contest = none
}

pub action ask_to_leave() {
  skip if running

  if await dialog.confirm(
    "Leave this match?",
    detail: "Its points and its tally will be rubbed out.",
    accept: "Leave it",
    decline: "Keep playing",
  ) {
    leave()
  }
}

pub action ask_to_finish() {
  skip if running

  // A run that's being shown may begin a new round, so it's ended before one is named.
  catch_up()

  last = ending.last_round(@game) else return
  question = narration.finish_question(@game, last)
  if await dialog.confirm(
    question.title,
    detail: question.detail,
    accept: question.accept,
    decline: "Keep playing",
    is_destructive: true,
  ) {
    perform(:finish_after(last))
  }
}

pub fn play(action: Action) {
  if @awaits_person and @game.allows(action) { perform(action) }
}

action perform(action: Action) {
  skip if running

  // The action is saved before it's shown, so that a reload in mid-run can't take it back.
  var next = @contest else panic("an action belongs to a match")
  next.actions.push(action)
  next = next.with_computer_passes()
  @saved.set(next)
  @state.run = Run { upcoming: next }

  if action is :move(to) {
    for spot in yard.route(@game.board.spot(@game.board.mover()), to) {
      @state.run = Run { upcoming: next, stride: spot }
      await sleep(step_time)
    }
  }

  catch_up()
}

// Brings the page up to the action that was being shown, if there was one.
fn catch_up() {
  next = @state.run?.upcoming else return
  stop_run()
  @state.contest = next
  settle()
}

fn stop_run() {
  perform.stop()
  @state.run = none
}

action settle() {
  restart if running

  await sleep(settling_time)
}

task save {
  restart on @contest

  @saved.set(@contest)
}

task save_choices {
  restart on @state.choices

  @saved_choices.set(@state.choices)
}

// Another visit may play on while this page is kept. So the page does nothing once it's been left,
// and when it comes back, it starts again from what's saved, as a reload would.
task leave_and_come_back {
  loop {
    await Window.wait_for(["pagehide"])
    @state.is_away = true
    stop_run()
    settle.stop()
    ask_to_leave.stop()
    ask_to_finish.stop()

    await Window.wait_for(["pageshow"])
    @saved.read_again()
    @saved_choices.read_again()
    @state = saved_state()
  }
}

task play_computer_children {
  run while @has_begun
    and not (perform.running or @is_paused or @is_help_open or @state.is_away)
    and not (ask_to_leave.running or ask_to_finish.running)
  restart on @contest

  action = automatic_action(@setup, @game) else return
  delay = if @remarks.is_empty() { thinking_time } else { reading_time }
  await sleep(if @is_fast { delay / 5 } else { delay })
  perform(action)
}
