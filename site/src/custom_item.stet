// A form for something that the catalog doesn't have.
import widgets/dialog
import ./item { Custom, CustomVolume, CustomWeight }
import ./survey

pub view CustomItem(room_id: Int, first_name: Str, on.close) {
  var name: Text = first_name
  var cubic_feet: CustomVolume? = none
  var pounds: CustomWeight? = none

  fn add() {
    custom = Custom {
      name: @name.trim(),
      cubic_feet: @cubic_feet else return,
      pounds: @pounds else return,
    }

    survey.change_room(room_id, room => room.add(:custom(custom)))
    on.close()
  }

  <dialog.AlertDialog aria-label="An item of your own" on.close={on.close()}>
    <form on.submit={add()}>
      <h2>"What else is there?"</h2>
      <label>
        "Name" <input maxlength="40" placeholder="Grandfather clock" value={edit @name}/>
      </label>
      <label>
        "Cubic feet"
        <input aria-label="Cubic feet" required inputmode="numeric" value={edit @cubic_feet}/>
        <small>"Length × width × height, in feet. An armchair is about 20."</small>
      </label>
      <label>"Pounds" <input required inputmode="numeric" value={edit @pounds}/></label>
      <footer>
        <button type="button" on.click={on.close()}>"Cancel"</button>
        <button class="primary" disabled={@name.is_blank()}>"Add it"</button>
      </footer>
    </form>
  </dialog.AlertDialog>
}
