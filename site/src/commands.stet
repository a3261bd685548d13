// The header's buttons, and the keys that work anywhere on the page.
import browser
import icons { Icon }
import widgets/dialog
import widgets/shortcuts { Command }
import ./audio
import ./career
import ./game
import ./help { Help }
import ./notices
import ./plotting
import ./press
import ./rules/steamer { Load }

type Shortcut = carry(Load) | undo | drop_stroke | help

// It never changes, but as a constant it would stop the proof of the rule in app.stet.
live commands: List<Command<Shortcut>> = [
  Command { id: :carry(:light), label: "Carry {Load.light.bales} bales", keys: "1" },
  Command { id: :carry(:fair), label: "Carry {Load.fair.bales} bales", keys: "2" },
  Command { id: :carry(:heavy), label: "Carry {Load.heavy.bales} bales", keys: "3" },
  Command { id: :carry(:full), label: "Carry {Load.full.bales} bales", keys: "4" },
  Command { id: :undo, label: "Undo a change to the course", keys: "mod+z" },
  Command { id: :drop_stroke, label: "Drop the line that you’re drawing", keys: "escape" },
  Command { id: :help, label: "Show this page", keys: "?" },
]

var listener = shortcuts.Listener()
var shows_help = false

pub fn hear(event: KeyEvent) {
  match @listener.press(event, @commands) else return {
    :carry(load) => game.choose_load(load)
    :undo => if game.phase == :plotting { plotting.undo_change() }
    :drop_stroke => press.drop()
    :help => @shows_help = true
  }
}

// The player has made something on this river, and hasn't yet seen how the season ends.
live is_midway = game.phase != :reviewing
  and career.season.soundings.size + career.season.voyages.size + game.course.yards > 0

action ask_for_new_river() {
  skip if running

  detail = "The season here isn’t finished. To come back, put ?river={career.season.number} in the address."
  if @is_midway
      and not await dialog.confirm(
        "Leave this river?",
        detail: detail,
        accept: "Leave",
        decline: "Stay",
      ) {
    return
  }

  career.open_new_river()
}

action copy_link() {
  skip if running

  link = "{window.location.origin}{window.location.pathname}?river={career.season.number}"
  if await Clipboard.write(link) {
    notices.show("Copied. Whoever opens it gets this river, with a blank chart.", kind: :success)
  } else {
    notices.show("This browser wouldn’t copy it. The link is {link}", kind: :warning)
  }
}

pub view Toolbar() {
  <div class="toolbar">
    <Tool label="How to play" icon={icons.circle_question_mark} on.press={@shows_help = true}/>
    <Tool
      label={if audio.is_muted { "Unmute" } else { "Mute" }}
      icon={if audio.is_muted { icons.volume_x } else { icons.volume_2 }}
      on.press={audio.toggle_mute()}
    />
    <Tool label="Copy a link to this river" icon={icons.link} on.press={copy_link()}/>
    <Tool label="New river" icon={icons.dices} on.press={ask_for_new_river()}/>
  </div>
  if @shows_help {
    <Help on.close={@shows_help = false}><shortcuts.Sheet commands={@commands}/></Help>
  }
}

view Tool(label: Literal, icon: icons.Drawing, on.press) {
  <button class="ghost icon" aria-label={label} data-tip={label} on.click={on.press()}>
    <Icon name={icon}/>
  </button>
}
