// A small sign of whether the player's marks agree with a turn.
import icons { Icon }
import ../reading { Verdict }

pub view Tick(verdict: Verdict) {
  match verdict {
    :fits => <span class="tick fits" role="img" aria-label="fits"><Icon name={icons.check}/></span>
    :clashes => <span class="tick clashes" role="img" aria-label="clashes">
      <Icon name={icons.x}/>
    </span>
    :open => {}
  }
}
