// The first screen, which lists every yard.
import icons { Icon }
import router
import ../../src/yards
import ./layout { Shell }
import ./yard_forms { NewYardDialog }

view YardsScreen() at "/" in Shell {
  live listed = await Server.yards.list()
  var is_adding = false

  <title>"Yards"</title>
  <header>
    <h1>"Yards"</h1>
    <button on.click={@is_adding = true}><Icon name={icons.plus}/>"Add a yard"</button>
  </header>
  if @is_adding {
    <NewYardDialog on.close={@is_adding = false} on.chosen={router.push("/yards/{value}")}/>
  }
  if @listed.is_empty() {
    <p class="empty">"There are no yards yet."</p>
  }
  <ul class="list">
    for yard in @listed {
      <li><a href="/yards/{yard.id}">{yard.details.name}</a></li>
    }
  </ul>
}
