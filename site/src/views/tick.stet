// The small signs of what the player's marks make of a turn or a row.
import icons { Icon }
import ../reading { Verdict }

pub view Tick(verdict: Verdict) {
  match verdict {
    :fits => <span class="tick fits" role="img" aria-label="fits"><Icon name={icons.check}/></span>
    :clashes => <span class="tick clashes" role="img" aria-label="clashes">
      <Icon name={icons.x}/>
    </span>
    :open => {}
  }
}

pub view LeadBadge() {
  <span class="lead" role="img" aria-label="lead"><Icon name={icons.search}/></span>
}
