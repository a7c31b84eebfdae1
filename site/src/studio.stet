// The screen on which people draw their own secret.
import icons { Icon }
import json
import storage
import widgets/shortcuts { Command }
import widgets/toasts
import ./cuts { Change }
import ./draft { Draft }
import ./easel { Easel }
import ./header { Layout }
import ./secret { Secret }
import ./sharing { Sharing }
import ./sketch { Settings, Sketch }
import ./tailoring { CutList }

pub type Action = undo | redo

pub const studio_keys: List<Command<Action>> = [
  Command { id: :undo, label: "Undo", keys: "mod+z" },
  Command { id: :redo, label: "Redo", keys: "mod+shift+z" },
]

live saved =
  storage.slot("secret", "", from_text: readable_draft, on.outside_change: follow_other_tab())

live draft: Draft = Draft.from_text(@saved.value) else Draft.blank()
live secret = @draft.shown()

var sketch: Sketch = @draft.sketch()

task save_drawing {
  restart on @sketch.drawing(), @sketch.hand_cuts(), @sketch.cleared()

  if not is_sketch_saved() { save(@secret) }
}

// The slot keeps a copy of whatever this refuses, before it saves over it.
fn readable_draft(stored: Str) -> Text? {
  text = try json.try_decode<Text>(stored)
  if Draft.from_text(text) is none { none } else { text }
}

fn is_sketch_saved() -> Bool { Draft.of(@secret, @sketch) == @draft }

fn save(changed: Secret) { @saved.set(Draft.of(changed, @sketch).text()) }

// Another tab's drawing replaces the sketch and its history, so that Undo here can't erase it.
fn follow_other_tab() {
  if not is_sketch_saved() { @sketch = @draft.sketch() }
}

pub view Studio() {
  var listener = shortcuts.Listener()

  // Typing a title mustn't remake the cuts or the puzzle at each key.
  live design = Secret { ..@secret, title: "" }
  live cuts = @design.recipe().cuts()
  live settings = Settings { pleat_count: @secret.pleat_count, seed: @secret.seed }

  // Leaving the studio in the middle of a drag would have left it unfinished.
  task drop_old_drag { @sketch.cancel() }

  fn recut(change: Change) {
    if @sketch.recut(change, @settings) is some(limit) { toasts.show(limit.reason, kind: :warning) }
  }

  fn add_cover() {
    cut_count = @sketch.hand_cuts().size
    if @sketch.add_cover(Random.below(1000000), @settings) is some(lack) {
      toasts.show(lack.reason, kind: :warning)
    } else if @sketch.hand_cuts().size > cut_count {
      toasts.show("The cuts are now set by hand, so that cover can't move them.")
    }
  }

  fn flip() {
    cut_count = @sketch.hand_cuts().size
    if not @sketch.flip() {
      toasts.show("There's too little ink left to flip. Erase something first.", kind: :warning)
    } else if @sketch.hand_cuts().size < cut_count {
      lost = (cut_count - @sketch.hand_cuts().size).with_noun("cut was", "cuts were")
      toasts.show("{lost} removed, since no line crosses there now.", kind: :warning)
    }
  }

  fn press_key(event: KeyEvent) {
    match @listener.press(event, studio_keys) {
      some(:undo) => @sketch.undo()
      some(:redo) => @sketch.redo()
      none => {}
    }
  }

  <Layout screen={:studio} on.keydown={press_key(event)}>
    <main class="studio">
      <section>
        <header>
          <h2>"Draw a secret"</h2>
          <History/>
        </header>
        <Easel sketch={edit @sketch} cuts={@cuts} on.recut={recut(value)}/>
        <p class="muted" role="status">
          if @sketch.is_out_of_ink {
            "The ink has run out. Erase something to get some back."
          } else if @saved.is_unreadable {
            "The drawing that was saved here couldn't be read, so this is a new one."
          } else {
            "Long lines make good clues. Stamp some seaweed and bubbles too, so that it blends in."
          }
        </p>
        <div class="buttons">
          <button disabled={@sketch.drawing().marks.is_empty()} on.click={add_cover()}>
            <Icon name={icons.sprout}/>"Add cover"
          </button>
          <button disabled={@sketch.drawing().marks.is_empty()} on.click={flip()}>
            <Icon name={icons.arrow_left_right}/>"Flip"
          </button>
          <button disabled={@sketch.hand_cuts().is_empty()} on.click={@sketch.let_page_cut()}>
            <Icon name={icons.wand_sparkles}/>"Let the page cut"
          </button>
        </div>
        <CutList cuts={@cuts} on.recut={recut(value)}/>
      </section>
      <Sharing secret={@secret} design={@design} on.revise={save(value)}/>
    </main>
  </Layout>
}

view History() {
  <div class="buttons">
    <button class="ghost" disabled={not @sketch.can_undo()} on.click={@sketch.undo()}>
      <Icon name={icons.undo_2}/>"Undo"
    </button>
    <button class="ghost" disabled={not @sketch.can_redo()} on.click={@sketch.redo()}>
      <Icon name={icons.redo_2}/>"Redo"
    </button>
    <button class="ghost" disabled={@sketch.drawing().marks.is_empty()} on.click={@sketch.clear()}>
      <Icon name={icons.trash_2}/>"Clear"
    </button>
  </div>
}
