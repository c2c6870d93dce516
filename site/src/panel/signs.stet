// Choosing another sign, and adding a word to this one.
import icons { Icon }
import widgets/menus
import ../controls
import ../shop/gallery { Design }

pub view SignControls() {
  <div class="group" role="group" aria-label="Signs">
    <menus.Menu class="ghost tool" aria-label="Signs">
      view label() { <Icon name={icons.store}/><span>"Signs"</span> }
      for design in Design.all {
        <menus.MenuItem on.click={controls.hang(design)}>{design.title}</menus.MenuItem>
      }
    </menus.Menu>
    <menus.Popover
      class="ghost icon"
      aria-label="Spell a word"
      data-tip="Have a word bent for you"
      popup_label="Your word"
    >
      view label() { <Icon name={icons.a_large_small}/> }
      <WordForm/>
    </menus.Popover>
  </div>
}

view WordForm() {
  var word = ""

  <form
    on.submit={
      controls.send(:spell(@word))
      menus.close_popover()
    }
  >
    <label>
      "Word"
      <input autofocus autocomplete="off" value={edit @word}/>
    </label>
    <button class="primary" disabled={@word.is_empty()}>
      "Bend it in {controls.kind.label.lower_ascii()}"
    </button>
  </form>
}
