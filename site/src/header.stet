// The bar along the top, with a tile for each curtain.
import browser
import icons { Icon }
import ./help { Help }
import ./levels { Level }
import ./paint/picture { paint_thumbnail }
import ./progress
import ./screen { Screen }

// A screen's outermost element holds the bar too, so that its shortcuts work from there.
pub view Layout(screen: Screen, children: view(), ...div) {
  <div class="layout" ...>
    <Header current={screen}/>
    children()
  </div>
}

view Header(current: Screen) {
  var is_helping = false

  <header class="top">
    <h1>"Pleat the Shower Curtain"</h1>
    <nav aria-label="Curtains">
      for level in Level.all {
        <Tile level={level} is_current={current == :level(level)}/>
      }
    </nav>
    <a
      class="tool"
      href="#draw"
      aria-label="Draw your own"
      aria-current={if current == :studio { "page" }}
    >
      <Icon name={icons.pencil}/><span>"Draw your own"</span>
    </a>
    <button class="plain tool" aria-label="How to play" on.click={@is_helping = true}>
      <Icon name={icons.circle_question_mark}/>
    </button>
    if @is_helping {
      <Help is_drawing={current == :studio} on.close={@is_helping = false}/>
    }
  </header>
}

// A tile keeps its secret until the curtain is solved.
view Tile(level: Level, is_current: Bool) {
  live title = progress.title_of(level)

  <a
    class="tile"
    href="#{level.number()}"
    aria-current={if is_current { "page" }}
    aria-label={
      if @title is some(title) {
        "Curtain {level.number()}: {title}"
      } else {
        "Curtain {level.number()}"
      }
    }
  >
    if @title is not none {
      <canvas
        aria-hidden="true"
        on.mount={paint_thumbnail(element, level.recipe().picture)}
      ></canvas>
    } else {
      "{level.number()}"
    }
  </a>
}
