// The rules, in the players' words. The figures come from the code that applies them.
import widgets/dialog
import ./board
import ./tally

pub view Help(on.close) {
  <dialog.Dialog class="help" aria-label="How to play" on.close={on.close()}>
    <h2 tabindex="-1" autofocus>"How to play"</h2>
    <p>
      "Have the most points when the bell rings. On your turn the die shows 1, 2 or 3, and you may go "
      "up to that many steps along the chalk. A corner holds one child, and any other spot holds a crowd."
    </p>
    <div class="topics">
      <Topic title="Offer a swap">
        "You can only leave a corner by agreeing a swap with another child who has one. You may ask each of them "
        "once a turn, until the last round. If one says yes, you’ve both promised, and you move first."
      </Topic>
      <Topic title="Both have to arrive">
        "Once each of you is in the other’s corner, you get {board.near_swap_points} points apiece, or "
        "{board.far_swap_points} for opposite corners. Until then, only those two corners are open to you."
      </Topic>
      <Topic title="Keep your word, or don’t">
        "End each turn nearer to your partner’s corner, or in it. Anything else breaks the promise, and is chalked up. "
        "Break it safe in a corner while your partner is out on the chalk, and you take up to {board.trick_points} of their points."
      </Topic>
      <Topic title="Stuck in the middle">
        "Run into any empty corner, and it’s yours. That spoils its swap, with no blame unless it breaks your truce. While none is empty, head for the "
        "yellow ring: its edge is 3 steps from a corner, but its very middle pays {board.waiting_points} points a turn."
      </Topic>
      <Topic title="Sell a truce">
        "Once a swap is agreed, each child with no corner, promise or truce gets one chance, in turn, to offer a truce: to keep out "
        "of its two corners, for {board.prices[0]}, {board.prices[1]} or {board.prices[2]} points from each runner. "
        "It’s made only if both accept, and a swap can have just one."
      </Topic>
      <Topic title="How a truce ends">
        "Each runner pays when the swap is completed, and the seller gains trust as for a swap. Taking either corner breaks it, which is a broken "
        "promise to each runner. Entering another corner leaves it, and it lapses if the swap fails or the bell rings: no pay, and no mark."
      </Topic>
      <Topic title="Everyone remembers">
        "Trust starts at {tally.first_trust}%. A swap adds {tally.gain_from_swapping_with_me} with your partner and "
        "{tally.gain_from_swapping_with_others} with the rest, up to {tally.most_trust}. From that, each broken promise takes "
        "{tally.cost_of_breaking_with_me} with its victim and {tally.cost_of_breaking_with_others} with the rest. "
        "Computer children can’t tell who is a person."
      </Topic>
      <Topic title="First and last">
        "Whoever starts in the middle starts with {board.head_start_points} points. At the bell, a corner is worth {board.bell_points}, "
        "and an unfinished swap is worth nothing. A good name is soon no use either, so watch your friends near the end."
      </Topic>
      <Topic title="Finish early">
        "If somebody has to go, Finish early makes the next round the last, and the bell still picks a winner. No place, point, mark, promise "
        "or throw changes. It can be done once a match, on anyone’s turn, and can’t be undone."
      </Topic>
      <Topic title="A sure swap gets its time">
        "If a swap that’s under way, or waiting for its answer, needs longer to stay 100%, finishing early waits just that long. Lower odds may fall, and you’re told how far before you confirm. "
        "The button is there only while it could shorten the match, and the next match has its full length."
      </Topic>
    </div>
    <p class="muted">
      "An offer’s odds are the worst case. They suppose that you both run as fast as the die allows, that every other child makes "
      "whichever move hurts your swap most, without knowing the throws to come, that nobody breaks a promise, and that no other swap begins. "
      "They suppose that a truce that’s already made is kept, and an offer to swap is shown without a truce of its own."
    </p>
    <p class="muted">
      "A match lasts as long as its tab: a reload keeps it, and closing the tab ends it."
    </p>
    <button class="primary" on.click={on.close()}>"Got it"</button>
  </dialog.Dialog>
}

view Topic(title: Str, children: view()) {
  <div><h3>{title}</h3><p>children()</p></div>
}
