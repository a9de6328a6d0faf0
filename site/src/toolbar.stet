import icons { Icon }
import widgets/dialog
import ./help { Help }
import ./session

pub view Toolbar() {
  <div class="toolbar" tabindex="-1">
    if session.has_begun and not session.game.board.is_over() {
      <button
        class="ghost"
        aria-label="Pause"
        aria-pressed={session.is_paused}
        on.click={session.toggle_pause()}
      >
        <Icon name={icons.pause}/><span class="wide-only">"Pause"</span>
      </button>
      <button
        class="ghost"
        aria-label="Faster"
        aria-pressed={session.is_fast}
        on.click={session.toggle_speed()}
      >
        <Icon name={icons.fast_forward}/><span class="wide-only">"Faster"</span>
      </button>
      if session.can_finish_early {
        <button class="ghost" aria-label="Finish early" on.click={session.ask_to_finish()}>
          <Icon name={icons.flag}/><span class="wide-only">"Finish early"</span>
        </button>
      }
      <button class="ghost" aria-label="New match" on.click={session.ask_to_leave()}>
        <Icon name={icons.rotate_ccw}/><span class="wide-only">"New match"</span>
      </button>
    }
    <button class="ghost" aria-label="Rules" on.click={session.show_help(true)}>
      <Icon name={icons.book_open}/><span class.wide-only={session.has_begun}>"Rules"</span>
    </button>
  </div>
  if session.is_help_open { <Help on.close={session.show_help(false)}/> }
  <dialog.ConfirmDialog/>
}
