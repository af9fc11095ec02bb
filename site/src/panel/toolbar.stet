// The buttons that open the dialogs, and the switch for the sound.
import icons { Icon }
import ../dialogs/help { Help }
import ../dialogs/new_game { NewGame }
import ../dialogs/tricks { Tricks }
import ../input/button_presses
import ../saves
import ../sound

type Opened = nothing | new_game | tricks | help

pub view Toolbar() {
  var opened = Opened.nothing

  fn close() {
    @opened = :nothing
    button_presses.note_dialog_closed()
  }

  <nav class="toolbar" aria-label="Game">
    <button on.click={@opened = :new_game}><Icon name={icons.plus}/>"New game"</button>
    <button on.click={@opened = :tricks}><Icon name={icons.target}/>"Trick shots"</button>
    <button class="icon" aria-label="How to play" title="How to play" on.click={@opened = :help}>
      <Icon name={icons.circle_help}/>
    </button>
    <button
      class="icon"
      aria-label="Sound"
      title="Sound"
      aria-pressed={not saves.is_muted}
      on.click={sound.toggle()}
    >
      <Icon name={if saves.is_muted { icons.volume_x } else { icons.volume_2 }}/>
    </button>
  </nav>
  match @opened {
    :nothing => {}
    :new_game => <NewGame on.close={close()}/>
    :tricks => <Tricks on.close={close()}/>
    :help => <Help on.close={close()}/>
  }
}
