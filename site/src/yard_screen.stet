// One yard.
import icons { Icon }
import ../../src/account
import ../../src/yards
import ./layout { Shell }
import ./yard_forms { EditYardDialog }

view YardScreen(id: Text) at "/yards/{id}" in Shell {
  live me = await Server.account.me()
  live yard = await Server.yards.one(id)
  var is_editing = false

  <title>{@yard.details.name}</title>
  <header>
    <hgroup>
      <a class="back" href="/"><Icon name={icons.chevron_left}/>"All yards"</a>
      <h1>{@yard.details.name}</h1>
      <p>{@yard.details.address}</p>
    </hgroup>
    if @me.may.has(:manage_yards) {
      <button on.click={@is_editing = true}><Icon name={icons.pencil}/>"Edit yard"</button>
    }
    if @me.may.has(:review) {
      <a class="button primary" href="/review?yard={id}">"Review this yard"</a>
    }
  </header>
  if not @yard.details.notes.is_blank() {
    <p class="written">{@yard.details.notes}</p>
  }
  if @is_editing {
    <EditYardDialog yard={@yard} key={@yard.id} may_remove={true} on.close={@is_editing = false}/>
  }
}
