// The cuts, as the easel shows them, and their buttons.
import icons { Icon }
import ./cloth { rail_width }
import ./cuts { Change, Cut }

// This lies over the easel. `aim` is the crease that the scissors are at.
pub view CutLines(cuts: [Cut], aim: Int?) {
  <div class="cut-lines" aria-hidden="true">
    if aim is some(crease) {
      <div class="aim" style.left="{percent_across(crease)}%"></div>
    }
    for cut in cuts key cut.crease {
      <div class="cut" style.left="{percent_across(cut.crease)}%">
        <b>"{cut.depth}"</b><small>"{cut.crease}"</small>
      </div>
    }
  </div>
}

fn percent_across(crease: Int) -> F64 { 100.0 * F64(crease) / F64(rail_width) }

// No button is disabled at a limit, so that pressing it can say what the limit is.
pub view CutList(cuts: [Cut], on.recut: Change) {
  <ul class="cut-list" aria-label="Cuts" tabindex="-1">
    for cut in cuts key cut.crease {
      (crease, depth) = (cut.crease, cut.depth)
      <li>
        <span class="muted">"Crease {crease}"</span>
        <button
          class="ghost icon"
          aria-label="Make the cut at crease {crease} shallower"
          on.click={on.recut(:set_depth(crease, depth - 1))}
        >
          <Icon name={icons.minus}/>
        </button>
        <span role="status">"{depth} deep"</span>
        <button
          class="ghost icon"
          aria-label="Make the cut at crease {crease} deeper"
          on.click={on.recut(:set_depth(crease, depth + 1))}
        >
          <Icon name={icons.plus}/>
        </button>
        <button
          class="ghost icon"
          aria-label="Remove the cut at crease {crease}"
          on.click={on.recut(:remove(crease))}
        >
          <Icon name={icons.x}/>
        </button>
      </li>
    }
  </ul>
}
