// The buttons that open the dialogs.
import icons { Icon }
import ../dialogs/new_game { NewGame }

type Opened = nothing | new_game

pub view Toolbar() {
  var opened = Opened.nothing

  <nav class="toolbar" aria-label="Game">
    <button on.click={@opened = :new_game}><Icon name={icons.plus}/>"New game"</button>
  </nav>
  match @opened {
    :nothing => {}
    :new_game => <NewGame on.close={@opened = :nothing}/>
  }
}
