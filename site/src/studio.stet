// The screen on which people draw their own secret.
import icons { Icon }
import json
import storage
import widgets/shortcuts { Command }
import ./easel { Easel }
import ./header { Layout }
import ./secret { Secret }
import ./sharing { Sharing }
import ./sketch { Sketch }

pub type Action = undo | redo

pub const studio_keys: List<Command<Action>> = [
  Command { id: :undo, label: "Undo", keys: "mod+z" },
  Command { id: :redo, label: "Redo", keys: "mod+shift+z" },
]

live saved =
  storage.slot("secret", "", from_text: readable_code, on.outside_change: follow_other_tab())

live secret: Secret = Secret.from_code(@saved.value) else Secret {}

var sketch: Sketch = Sketch(@secret.drawing)

task save_drawing {
  restart on @sketch.drawing

  if @sketch.drawing != @secret.drawing { save(Secret { ..@secret, drawing: @sketch.drawing }) }
}

// The slot keeps a copy of whatever this refuses, before it saves over it.
fn readable_code(stored: Str) -> Text? {
  code = try json.try_decode<Text>(stored)
  if Secret.from_code(code) is none { none } else { code }
}

fn save(changed: Secret) { @saved.set(changed.code()) }

// Another tab's drawing replaces the sketch and its history, so that Undo here can't erase it.
fn follow_other_tab() {
  if @sketch.drawing != @secret.drawing { @sketch = Sketch(@secret.drawing) }
}

pub view Studio() {
  var listener = shortcuts.Listener()

  // Leaving the studio in the middle of a drag would have left it unfinished.
  task drop_old_drag { @sketch.cancel() }

  fn press_key(event: KeyEvent) {
    match @listener.press(event, studio_keys) {
      some(:undo) => @sketch.undo()
      some(:redo) => @sketch.redo()
      none => {}
    }
  }

  <Layout screen={:studio} on.keydown={press_key(event)}>
    <main class="studio">
      <section>
        <header>
          <h2>"Draw a secret"</h2>
          <History/>
        </header>
        <Easel sketch={edit @sketch}/>
        <p class="muted" role="status">
          if @sketch.is_out_of_ink {
            "The ink has run out. Erase something to get some back."
          } else if @saved.is_unreadable {
            "The drawing that was saved here couldn't be read, so this is a new one."
          } else {
            "Long lines make good clues. Stamp some seaweed and bubbles too, so that it blends in."
          }
        </p>
      </section>
      <Sharing secret={@secret} on.revise={save(value)}/>
    </main>
  </Layout>
}

view History() {
  <div class="buttons">
    <button class="ghost" disabled={not @sketch.can_undo()} on.click={@sketch.undo()}>
      <Icon name={icons.undo_2}/>"Undo"
    </button>
    <button class="ghost" disabled={not @sketch.can_redo()} on.click={@sketch.redo()}>
      <Icon name={icons.redo_2}/>"Redo"
    </button>
    <button class="ghost" disabled={@sketch.drawing.marks.is_empty()} on.click={@sketch.clear()}>
      <Icon name={icons.trash_2}/>"Clear"
    </button>
  </div>
}
