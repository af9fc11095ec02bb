// The buttons that open the dialogs.
import icons { Icon }
import ../dialogs/new_game { NewGame }
import ../dialogs/tricks { Tricks }

type Opened = nothing | new_game | tricks

pub view Toolbar() {
  var opened = Opened.nothing

  <nav class="toolbar" aria-label="Game">
    <button on.click={@opened = :new_game}><Icon name={icons.plus}/>"New game"</button>
    <button on.click={@opened = :tricks}><Icon name={icons.target}/>"Trick shots"</button>
  </nav>
  match @opened {
    :nothing => {}
    :new_game => <NewGame on.close={@opened = :nothing}/>
    :tricks => <Tricks on.close={@opened = :nothing}/>
  }
}
